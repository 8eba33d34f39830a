// How chances, quantities and waits are written.
import big { Nat }
import ./chance { Chance, likely_wait }
import ./fraction { Fraction }

const most_places = 6

// Only an impossible find reads 0%, and only a certain one reads 100%.
pub fn percent(chance: Chance) -> Text {
  if chance.is_one() { return "100%" }
  number = quantity(chance.times(Fraction(100)))
  if number == "100.00" { ">99.99%" } else { "{number}%" }
}

// It has two decimal places, or more if that's needed to show two significant digits.
pub fn quantity(value: Fraction) -> Text {
  if value.is_zero() { return "0" }
  if value.compare(Fraction(1, 10.pow(most_places))) < 0 {
    return "<{with_point("1", most_places)}"
  }

  var places = 2
  while places < most_places and value.compare(Fraction(10, 10.pow(places))) < 0 { places += 1 }
  with_point(value.round_scaled(Nat.from_u64(10).pow(places)).decimal(), places)
}

// The number of chests within which half of all players find the item.
pub fn usual_wait(chance: Chance) -> Text { wait(chance, Fraction(1, 2)) }

// The same for nine players in ten.
pub fn unlucky_wait(chance: Chance) -> Text { wait(chance, Fraction(9, 10)) }

fn wait(chance: Chance, confidence: Chance) -> Text {
  if chance.is_zero() { return "never" }
  chests = likely_wait(chance, confidence) else return ">1 billion"
  chests.with_commas()
}

fn with_point(digits: Str, places: Size) -> Text {
  var text = digits.pad_start(places + 1, '0')
  text.insert(text.size - places, ".")
  text
}
