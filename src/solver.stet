// Finds the whole-number weight that comes nearest to a desired chance.
import big { Nat }
import ./chance { Chance, are_alike }
import ./definition { Name, Weight }
import ./fraction { Fraction, blend }
import ./odds { Forecast }
import ./pack { Place, TableId }

const heaviest: Weight = u32.max_value()

// Long fractions are rounded, so two ways to the same chance may differ beyond this place.
const trusted_scale = Nat.from_u64(10).pow(140)

// `lowest` and `highest` are the limits of what any weight could give.
pub data Solution { weight: Weight, chance: Chance, lowest: Chance, highest: Chance }

// Reads a percentage, such as "2.5" or "2.5%", or a ratio, such as "1/40" or "1 in 40".
pub fn parse_chance(text: Str) -> Chance? {
  ratio = text.replace("in", "/")
  (hits, out_of) = try match ratio.cut('/') {
    (top, some(bottom)) => (try top.trim().parse_digits(10), try bottom.trim().parse_digits(10))
    else => parse_percentage(text.trim().trim_suffix("%").trim())
  }

  if out_of > 0 and hits <= out_of { Fraction(hits, out_of) } else { none }
}

fn parse_percentage(text: Str) -> (Int, Int)? {
  (whole, after_point) = text.cut('.')
  places = after_point else ""
  (try "{whole}{places}".parse_digits(10), try 10.checked_pow(places.size + 2))
}

// The entries through which the chest can give the item: first its own, and then the calls that
// lead to those.
pub fn sources(forecast: Forecast, chest: TableId, item: Name) -> List<Place> {
  var own = List<Place>(), calls = List<Place>()
  for table in forecast.pack.tables_under(chest) {
    for entry, listed in forecast.pack.tables[table].entries {
      match listed.prize {
        :item(name, _) => if name == item { own.push(Place { table, entry }) }
        :call(called) => if forecast.lists(called, item) { calls.push(Place { table, entry }) }
      }
    }
  }

  own + calls
}

// The entry keeps its weight if that gives the same chance as the one that's found.
pub fn solve(
  forecast: Forecast,
  chest: TableId,
  item: Name,
  place: Place,
  desired: Chance,
) -> Solution {
  var solution = search(desired, weight => forecast.chance_if(chest, item, place, weight))
  if are_alike(solution.chance, forecast.odds(chest, item).chance, trusted_scale) {
    solution.weight = forecast.pack.tables[place.table].entries[place.entry].weight
  }

  solution
}

// As a weight grows, a roll's chance moves steadily toward that of its entry, and each table above
// follows. So bisection works. The chance falls if the table's other entries are the better source.
fn search(desired: Chance, chance_at: fn(Weight) -> Chance) -> Solution {
  (at_zero, at_heaviest) = (chance_at(0), chance_at(heaviest))
  slope = at_heaviest.compare(at_zero)
  aim = if desired.compare(at_heaviest) == slope { at_heaviest } else { desired }

  var weight = first_weight(tried => chance_at(tried).compare(aim) * slope >= 0)
  if weight > 0 {
    halfway = blend(chance_at(weight - 1), 1, chance_at(weight), 1)
    if halfway.compare(aim) == slope { weight -= 1 }
  }

  (lowest, highest) = if slope < 0 { (at_heaviest, at_zero) } else { (at_zero, at_heaviest) }
  Solution { weight, chance: chance_at(weight), lowest, highest }
}

// `is_enough` has to hold from some weight on.
fn first_weight(is_enough: fn(Weight) -> Bool) -> Weight {
  var low: Weight = 0, high = heaviest
  while low < high {
    middle = low + (high - low) / 2
    if is_enough(middle) { high = middle } else { low = middle + 1 }
  }

  low
}
