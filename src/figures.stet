// How chances, quantities and waits are written.
import big { Nat }
import ./chance { Chance, likely_wait }
import ./fraction { Fraction }

const most_places = 6

// A number as it's written.
type Figure = zero | nearly_zero | decimal(digits: Nat, places: Size) | nearly_hundred | hundred

fn Figure.text(self) -> Text {
  match self {
    :zero => "0"
    :nearly_zero => "<{with_point("1", most_places)}"
    :decimal(digits, places) => with_point(digits.decimal(), places)
    :nearly_hundred => ">99.99"
    :hundred => "100"
  }
}

pub fn percent(chance: Chance) -> Text {
  claim (result == "0%") == chance.is_zero() and (result == "100%") == chance.is_one()

  "{percent_figure(chance).text()}%"
}

// From a billion up, it has three digits and a power of ten, as in 4.29e9.
pub fn quantity(value: Fraction) -> Text {
  if value.compare(Fraction(1_000_000_000)) < 0 { return figure(value).text() }

  whole =
    (value.numerator.div_rem(value.denominator) else panic("a denominator isn't zero")).quotient
  digits = whole.add(Nat.from_u64(5).mul(power_of_ten(whole.decimal().size - 4))).decimal()
  "{with_point(digits[..3], 2)}e{digits.size - 1}"
}

fn percent_figure(chance: Chance) -> Figure {
  // Only an impossible find reads 0%, and only a certain one reads 100%. Nor does any other read
  // 0.00% or 100.00%.
  claim (result is :zero) == chance.is_zero() and (result is :hundred) == chance.is_one()
  claim if result is :decimal(digits, places) { 0 < digits.value() < big.power(10, places + 2) }

  if chance.is_one() { return :hundred }
  number = figure(chance.times(Fraction(100)))
  :decimal(digits, places) = number else return number
  if digits.compare(power_of_ten(places + 2)) < 0 { number } else { :nearly_hundred }
}

// It has two decimal places, or more if that's needed to show two significant digits.
fn figure(value: Fraction) -> Figure {
  claim (result is :zero) == value.is_zero() and result is not :hundred
  claim if result is :decimal(digits, _) { digits.value() > 0 }

  if value.is_zero() { return :zero }
  if value.compare(Fraction(1, 10.pow(most_places))) < 0 { return :nearly_zero }

  var places = 2
  while places < most_places and value.compare(Fraction(10, 10.pow(places))) < 0 { places += 1 }
  prove value.numerator.value() * big.power(10, places) >= value.denominator.value() by {
    cases places
  }

  :decimal(value.round_scaled(power_of_ten(places)), places)
}

fn power_of_ten(exponent: Size) -> Nat { Nat.from_u64(10).pow(exponent) }

// The number of chests within which half of all players find the item.
pub fn usual_wait(chance: Chance) -> Text { wait(chance, Fraction(1, 2)) }

// The same for nine players in ten.
pub fn unlucky_wait(chance: Chance) -> Text { wait(chance, Fraction(9, 10)) }

fn wait(chance: Chance, confidence: Chance) -> Text {
  if chance.is_zero() { return "never" }
  chests = likely_wait(chance, confidence) else return ">1 billion"
  chests.with_commas()
}

fn with_point(digits: Str, places: Size) -> Text {
  claim result.bytes.has('.')

  var text = digits.pad_start(places + 1, '0')
  text.insert(text.size - places, ".")
  text
}
