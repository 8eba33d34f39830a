// Finds the whole-number weight that comes nearest to a desired chance.
import ./chance { Chance, are_same }
import ./definition { Name, Weight }
import ./fraction { Fraction, blend, order_is_transitive }
import ./odds { Forecast }
import ./pack { Place, TableId }

const heaviest: Weight = u32.max_value()

// `lowest` and `highest` are the limits of what any weight could give.
pub data Solution { weight: Weight, chance: Chance, lowest: Chance, highest: Chance }

// Whether the chance is within those limits.
pub fn Solution.spans(self, desired: Chance) -> Bool {
  (@lowest.compare(desired) <= 0 and desired.compare(@highest) <= 0)
    or are_same(desired, @lowest)
    or are_same(desired, @highest)
}

// The ends may have been rounded.
spec fn is_in_range(chance: Chance, a: Chance, b: Chance) -> Bool {
  is_between(chance, a, b) or are_same(chance, a) or are_same(chance, b)
}

// The ends count, and can be in either order.
spec fn is_between(chance: Fraction, a: Fraction, b: Fraction) -> Bool {
  (a.lead_over(chance) <= 0 and chance.lead_over(b) <= 0)
    or (b.lead_over(chance) <= 0 and chance.lead_over(a) <= 0)
}

// Reads a percentage, such as "2.5" or "2.5%", or a ratio, such as "1/40" or "1 in 40".
pub fn parse_chance(text: Str) -> Chance? {
  ratio = text.replace("in", "/")
  (hits, out_of) = try match ratio.cut('/') {
    (top, some(bottom)) => (try top.trim().parse_digits(10), try bottom.trim().parse_digits(10))
    else => parse_percentage(text.trim().trim_suffix("%").trim())
  }

  if out_of > 0 and hits <= out_of { Fraction(hits, out_of) } else { none }
}

fn parse_percentage(text: Str) -> (Int, Int)? {
  (whole, after_point) = text.cut('.')
  places = after_point else ""
  (try "{whole}{places}".parse_digits(10), try 10.checked_pow(places.size + 2))
}

// The entries through which the chest can give the item: first those that give it directly, and
// then the calls that lead to those.
pub fn sources(forecast: Forecast, chest: TableId, item: Name) -> List<Place> {
  var direct = List<Place>(), calls = List<Place>()
  for table in forecast.pack.tables_under(chest) {
    for entry, listed in forecast.pack.tables[table].entries {
      match listed.prize {
        :item(name, _) => if name == item { direct.push(Place { table, entry }) }
        :call(called) => if forecast.lists(called, item) { calls.push(Place { table, entry }) }
      }
    }
  }

  direct + calls
}

// The entry keeps the weight that the chest uses if that gives the same chance as the one that's
// found.
pub fn solve(
  forecast: Forecast,
  chest: TableId,
  item: Name,
  place: Place,
  desired: Chance,
) -> Solution {
  claim result.spans(desired) == is_in_range(
    desired,
    forecast.chance_if(chest, item, place, 0),
    forecast.chance_if(chest, item, place, u32.max_value()),
  )

  var solution = search(desired, weight => forecast.chance_if(chest, item, place, weight))
  current = forecast.odds(chest, item).chance
  if are_same(solution.chance, current) {
    solution.chance = current
    solution.weight = forecast.pack.table(chest, place.table).entries[place.entry].weight
  }

  solution
}

// As a weight grows, a roll's chance moves steadily toward that of its entry, and each table above
// follows. So bisection works. The chance falls if the table's other entries are the better source.
fn search(desired: Chance, chance_at: fn(Weight) -> Chance) -> Solution {
  claim result.chance == chance_at(result.weight)
  claim result.spans(desired) == is_in_range(desired, chance_at(0), chance_at(heaviest))

  // A chance that's between the ends is met, or else is passed by one step up or down.
  claim if is_between(desired, chance_at(0), chance_at(heaviest)) {
    desired.compare(result.chance) == 0
      or (result.weight > 0 and is_between(desired, chance_at(result.weight - 1), result.chance))
      or (result.weight < heaviest
        and is_between(desired, result.chance, chance_at(result.weight + 1)))
  }

  (at_zero, at_heaviest) = (chance_at(0), chance_at(heaviest))
  slope = at_heaviest.compare(at_zero)
  (lowest, highest) = if slope < 0 { (at_heaviest, at_zero) } else { (at_zero, at_heaviest) }
  aim = if desired.compare(at_heaviest) == slope { at_heaviest } else { desired }
  proof between_follows_slope(desired, at_zero, at_heaviest)
  if slope == 0 or aim.compare(at_zero) != slope {
    return Solution { weight: 0, chance: at_zero, lowest, highest }
  }

  // The chance at `low` falls short of the aim, and the one at `high` doesn't.
  var low: Weight = 0, at_low = at_zero, high = heaviest, at_high = at_heaviest
  while high - low > 1 {
    invariant low < high and at_low == chance_at(low) and at_high == chance_at(high)
    invariant aim.lead_over(at_low).sign() == slope and aim.lead_over(at_high).sign() != slope

    middle = low + (high - low) / 2
    chance = chance_at(middle)
    if aim.compare(chance) == slope {
      (low, at_low) = (middle, chance)
    } else {
      (high, at_high) = (middle, chance)
    }
  }

  prove is_between(aim, at_low, at_high)
  halfway = blend(at_low, 1, at_high, 1)
  (weight, chance) = if halfway.compare(aim) == slope { (low, at_low) } else { (high, at_high) }
  Solution { weight, chance, lowest, highest }
}

proof fn between_follows_slope(chance: Fraction, from: Fraction, to: Fraction) {
  claim if is_between(chance, from, to) and from.lead_over(to) <= 0 {
    from.lead_over(chance) <= 0 and chance.lead_over(to) <= 0
  }

  claim if is_between(chance, from, to) and to.lead_over(from) <= 0 {
    to.lead_over(chance) <= 0 and chance.lead_over(from) <= 0
  }

  order_is_transitive(from, to, chance)
  order_is_transitive(chance, from, to)
  order_is_transitive(to, from, chance)
  order_is_transitive(chance, to, from)
}
