import ./amount { Amount }
import ./modded { Modded, item_names }
import ./model
import ./samples { define, own, typed }
import ./tower { Level, any_levels, stacked }

const tables = `"gems": {"entries": [{"item": "opal"}, {"item": "ruby"}]},`
  + `"chest": {"entries": [{"table": "gems"}, {"item": "bread"}]},`
  + `"barrel": {"entries": [{"item": "fish"}]}`

test "the report has each changed setting, and each item whose odds moved" {
  draft = Draft(define(tables, chests: `"chest", "barrel"`))
  changed = typed(typed(draft, :weight("gems", "ruby"), "3"), :count("chest", "bread"), "1-3")
  expect report(changed) == """
    Test: the override compared with the original pack

    Setting                  Was  Now
    Weight of ruby in gems     1    3
    Count of bread in chest    1  1-3

    Chest chest
    Item   Change    Chance was     now  Average was   now  Wait was  now
    bread  more          50.00%  50.00%         0.50  1.00         1    1
    opal   rarer         25.00%  12.50%         0.25  0.13         3    6
    ruby   likelier      25.00%  37.50%         0.25  0.38         3    2

    Chest barrel: no change

    A chance is that of finding at least one in a chest, and an average is for one chest.
    A wait is the number of chests within which half of all players find the item.

    """
}

test "the report has each own value with its chest, even one that's the same as the pack's" {
  ruby = Field.weight("gems", "ruby")
  draft = Draft(define(tables, chests: `"chest", "gems"`))
    .with_settings([own("gems", ruby, "1"), own("chest", ruby, "9"), own("chest", ruby, "3")])
  expect report(typed(draft, ruby, "7")).contains("""
    Setting                           Was  Now
    Weight of ruby in gems for gems     1    1
    Weight of ruby in gems for chest    1    3
    Weight of ruby in gems              1    7

    Chest chest
    Item  Change    Chance was     now  Average was   now  Wait was  now
    opal  rarer         25.00%  12.50%         0.25  0.13         3    6
    ruby  likelier      25.00%  37.50%         0.25  0.38         3    2

    Chest gems: no change
    """)
}

test "the report of a modded pack has just the items that move in the model" (seed: u64) {
  var made = Modded(seed)
  original = copy made.expected
  var draft = Draft(original)
  for _ in 0..3 {
    table = made.any_table()
    draft = draft.with_edit(made.set_field(table), selected: none)
  }

  sections = report(draft).split_text("\n\n").map(section => "{section}")
  for at, chest in original.chests {
    expected = item_names.filter_map(item => {
      moved =
        try model.trend(model.odds(original, chest, item), model.odds(made.expected, chest, item))
      "{item} {moved.name}"
    })

    lines = sections[2 + at].lines()
    expect lines[0]
      == if expected.is_empty() { "Chest {chest}: no change" } else { "Chest {chest}" }
    expect lines[min(2, lines.size)..].map(line => line.words().list()[..2].join(" ")) == expected
  }
}

test "scaling every weight changes nothing, even when the odds are rounded" {
  draft = Draft(define(`"chest": {"rolls": "1-300", "nothing": 6, "entries": [{"item": "opal"}]}`))
  scaled = typed(typed(draft, :nothing("chest"), "6000"), :weight("chest", "opal"), "1000")
  expect shifts(scaled.before.value, scaled.after.value).is_empty()
}

// One in 10^places.
fn tiny(places: Int) -> Fraction {
  var value = Fraction(1)
  for _ in 0..places { value = value.times(Fraction(1, 10)) }
  value
}

fn with_chance(chance: Fraction) -> Odds { Odds { chance, average: Fraction(2) } }
fn with_average(average: Fraction) -> Odds { Odds { chance: tiny(200), average } }

test "a change as far out as the 100th place is listed" {
  (low, high) = each((tiny(100), tiny(99)), (tiny(99).complement(), tiny(100).complement()))
  expect trend(with_chance(high), with_chance(low)) == :rarer
  expect trend(with_chance(low), with_chance(high)) == :likelier
  expect trend(with_average(high), with_average(low)) == :fewer
  expect trend(with_average(low), with_average(high)) == :more
}

test "a smaller one is listed only if it's to or from 0% or 100%" {
  (low, high) = each((Fraction(0), tiny(120)), (tiny(120).complement(), Fraction(1)))
  expect trend(with_chance(high), with_chance(low)) == :rarer
  expect trend(with_chance(low), with_chance(high)) == :likelier
  expect trend(with_chance(tiny(101)), with_chance(tiny(120))) is none
}

test "rounding isn't a change, even to a chance whose 101st and last digit is 5" {
  nested = `"gems": {"rolls": 100, "nothing": 7, "entries": [{"item": "opal", "weight": 3}]},`
    + `"chest": {"nothing": 1, "entries": [{"table": "gems"}]}`
  factor = each(1, 10, 1000, 1_000_000)
  draft = typed(Draft(define(nested)), :nothing("gems"), "{700 * factor}")
  scaled = typed(draft, :weight("gems", "opal"), "{300 * factor}")
  expect shifts(scaled.before.value, scaled.after.value).is_empty()
}

test "nor is it a change to an average of exactly 1" {
  expect trend(with_average(Fraction(1)), with_average(tiny(150).complement())) is none
}

test "nor is it a change to an average of sixty digits" {
  most = Level { rolls: Amount { least: u32.max_value(), most: u32.max_value() } }
  levels = List.filled(40, Level { weight: 6, nothing: 1 }) + List.filled(7, most)
  var draft = Draft(stacked(levels))
  for at in 1..40 {
    draft = typed(draft, :nothing("t{at}"), "100000000")
    draft = typed(draft, :weight("t{at}", "t{at - 1}"), "600000000")
  }

  expect shifts(draft.before.value, draft.after.value).map(shift => shift.trend) == []
}

test "at any depth, scaling weights changes no odds, and one more gem does" (seed: u64) {
  // A lighter weight of nothing makes for a larger average.
  lightening = each(0, 28)
  levels = any_levels(seed).map(level => Level { ..level, nothing: level.nothing >> lightening })
  draft = Draft(stacked(levels))
  scaled = levels.map(level => {
    factor = u32.max_value() / max(level.weight, level.nothing)
    Level { ..level, weight: level.weight * factor, nothing: level.nothing * factor }
  })

  expect shifts(draft.after.value, Draft(stacked(scaled)).after.value).map(shift => shift.trend)
    == []

  // The change is the whole of the average, so it's listed unless that's beyond the 100th place.
  doubled = typed(draft, :count("t0", "gem"), "2")
  average = draft.after.odds(levels.size - 1, "gem").average
  expect shifts(draft.after.value, doubled.after.value).map(shift => shift.trend is :more)
    == if average.compare(tiny(100)) >= 0 { [true] } else { [] }
}
