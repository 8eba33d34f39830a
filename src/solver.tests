import big { Integer }
import ./definition { Definition }
import ./draft { Draft }
import ./model
import ./samples { Sketch, Tiny, linked, typed }

type Percent = Int where 0 <= it <= 100

// How far `chance` is from `percent`, multiplied by 100 and by its own denominator.
fn gap(chance: Fraction, percent: Int) -> Integer {
  chance.numerator.to_integer()
    .mul_int(100)
    .sub(chance.denominator.to_integer().mul_int(percent))
    .abs()
}

fn is_nearer(a: Fraction, b: Fraction, percent: Int) -> Bool {
  a_gap = gap(a, percent).mul(b.denominator.to_integer())
  a_gap.compare(gap(b, percent).mul(a.denominator.to_integer())) < 0
}

// Rounding can part two chances that are the same. The model has twice as many places.
fn are_really_equal(
  pack: Definition,
  item: Name,
  table: Name,
  entry: Name,
  weights: (Weight, Weight),
) -> Bool {
  first = model.odds(model.reweighted(pack, table, entry, weights.0), pack.chests[0], item)
  second = model.odds(model.reweighted(pack, table, entry, weights.1), pack.chests[0], item)
  model.agree(first.chance, second.chance, 300)
}

test "no other weight comes nearer" (
  sketch: Sketch,
  item_choice: Tiny,
  place_choice: u8,
  percent: Percent,
  far: Weight,
) {
  draft = Draft(sketch.definition())
  chest = draft.after.pack.chests[0]
  items = draft.after.items(chest)
  item = items[item_choice % items.size]
  places = sources(draft.after.value, chest, item)
  place = places[place_choice % places.size]
  found = solve(draft.after.value, chest, item, place, Fraction(percent, 100))

  table = draft.after.pack.tables[place.table]
  entry = table.entries[place.entry].name
  for number in [
    0,
    1,
    2,
    3,
    5,
    10,
    Int(far),
    Int(found.weight) - 1,
    Int(found.weight),
    Int(found.weight) + 1,
  ] {
    weight = u32.of(number) else continue
    tried = typed(draft, :weight(table.name, entry), "{weight}")
    chance = tried.after.odds(chest, item).chance
    expect not is_nearer(chance, found.chance, percent)
      or are_really_equal(draft.original.value, item, table.name, entry, (weight, found.weight))
    if weight == found.weight { expect chance.compare(found.chance) == 0 }
  }
}

fn weight_for(fields: Str, desired: Str) -> Weight {
  forecast = Forecast(linked(`"chest": {` + fields + "}"))
  chance = parse_chance(desired) else panic("{desired} isn't a chance")
  solve(forecast, 0, "gem", Place { table: 0, entry: 0 }, chance).weight
}

test "weights that are worked out by hand" {
  expect weight_for(`"nothing": 90, "entries": [{"item": "gem"}]`, "10") == 10
  expect weight_for(`"rolls": 2, "nothing": 90, "entries": [{"item": "gem"}]`, "75") == 90
}

test "a tie goes to the larger weight" {
  expect weight_for(`"nothing": 1, "entries": [{"item": "gem", "weight": 7}]`, "25") == 1
  expect weight_for(`"nothing": 1, "entries": [{"item": "gem", "weight": 7}]`, "24.9") == 0
}

test "it does so too where more weight makes an item rarer" {
  entries = `"entries": [{"item": "gem", "count": "0-1"}, {"id": "sure", "item": "gem"}]`
  expect weight_for(entries, "87.5") == 1 and weight_for(entries, "87.6") == 0
}

test "the weights next to the heaviest are told apart" {
  weight = heaviest - u32(each(0..3))
  fields = `"nothing": 4294967295, "entries": [{"item": "gem"}]`
  expect weight_for(fields, "{weight}/{Int(weight) + heaviest}") == weight
}

test "a weight that can't help is left alone" {
  expect weight_for(`"entries": [{"item": "gem", "weight": 7}]`, "90") == 7
  expect weight_for(`"rolls": 0, "nothing": 1, "entries": [{"item": "gem", "weight": 7}]`, "90")
    == 7
}

test "a weight that's left alone gives the chance that's shown, to its last rounded place" {
  calls = `{"id": "a", "table": "t0"}, {"id": "b", "table": "t0"}, {"id": "c", "table": "t0"}`
  forecast = Forecast(
    linked(
      `"t0": {"rolls": "0-2", "nothing": 2, "entries": [{"item": "gem", "weight": 2},`
        + `{"id": "maybe", "item": "gem", "count": "0-1"}]},`
        + `"t1": {"rolls": "1-2", "entries": [`
        + calls
        + "]},"
        + `"chest": {"rolls": "1-2", "nothing": 2, "entries": [{"table": "t1", "weight": 2}]}`
    )
  )
  found = solve(forecast, 2, "gem", Place { table: 0, entry: 1 }, Fraction(0))
  expect found.weight == 1 and found.chance.compare(forecast.odds(2, "gem").chance) == 0
}

test "a weight is left alone if its entry is just as good a source as the rest of its table" {
  tables = `"t0": {"rolls": "1-2", "nothing": 1, "entries": [{"item": "gem", "weight": 2},`
    + `{"id": "a", "item": "gem", "count": "0-2"}, {"id": "b", "item": "gem", "count": "0-2"}]},`
    + `"t1": {"rolls": "1-2", "nothing": 1, "entries": [{"item": "coin"},`
    + `{"table": "t0", "weight": 2}, {"id": "a", "table": "t0", "weight": 2}]},`
    + `"chest": {"rolls": "1-2", "nothing": 1, "entries": [{"table": "t1", "weight": 2},`
    + `{"table": "t0"}, {"item": "gem", "count": "0-2"}]}`
  forecast = Forecast(linked(tables))
  expect solve(forecast, 2, "gem", Place { table: 0, entry: each(1, 2) }, Fraction(0)).weight == 1
}

test "a weight that helps only in the 130th place is still changed" {
  expect weight_for(`"rolls": 130, "nothing": 1, "entries": [{"item": "gem", "weight": 9}]`, "100")
    > 9
}

test "more weight can make an item rarer" {
  entries = `"entries": [{"item": "gem", "count": "0-1"}, {"id": "sure", "item": "gem"}]`
  expect weight_for(entries, "60") == 4
  expect weight_for(entries, "10") == heaviest
}

test "a chance is a percentage or a ratio" {
  text = each("2.5", " 2.50 % ", "1/40", "1 in 40")
  expect parse_chance(text) is some(chance) and chance.compare(Fraction(1, 40)) == 0
}

test "other text isn't a chance" {
  expect parse_chance(
    each("", ".", "%", "-1", "100.1", "3/2", "0/0", "1/", "1e3", "1.2.3", "99999999999999999999")
  ) is none
}
