// How the odds differ between two tunings of one pack.
import big { Nat }
import unicode
import ./chance { are_alike }
import ./definition { Name }
import ./draft { Draft }
import ./field { Field, setting_label, value_text }
import ./figures { percent, quantity, usual_wait }
import ./fraction { Fraction, trusted_scale }
import ./mods { Setting }
import ./odds { Forecast, Odds }
import ./pack { TableId }

pub type Trend = rarer | likelier | fewer | more

// An item whose odds in a chest have changed.
pub data Shift { chest: TableId, item: Name, before: Odds, after: Odds, trend: Trend }

// Long fractions are rounded, so two ways to the same value may differ in their last places.
const noticeable_scale = Nat.from_u64(10).pow(100)

// The chance has fallen by at least 1 in 10^100, or to 0, or from 1.
spec fn is_rarer(before: Fraction, after: Fraction) -> Bool {
  opaque

  common = before.denominator.value() * after.denominator.value()
  fall = before.lead_over(after)
  fall > 0 and (fall * big.power(10, 100) >= common or after.is_zero() or before.is_one())
}

pub spec fn becomes_rarer(before: Forecast, after: Forecast, chest: TableId, item: Name) -> Bool {
  claim if result { before.listed_odds(chest, item) is not none }

  is_rarer(before.chance(chest, item), after.chance(chest, item))
}

pub spec fn lists_as_rarer(listed: [Shift], chest: TableId, item: Name) -> Bool {
  any shift in listed {
    shift.chest == chest and shift.item == item and shift.trend is :rarer
  }
}

pub spec fn has_all_rarer(
  listed: [Shift],
  before: Forecast,
  after: Forecast,
  chest: TableId,
) -> Bool {
  every item: Name {
    if after.listed_odds(chest, item) is not none and becomes_rarer(before, after, chest, item) {
      lists_as_rarer(listed, chest, item)
    }
  }
}

pub spec fn has_no_false_rarer(listed: [Shift], before: Forecast, after: Forecast) -> Bool {
  every shift in listed {
    if shift.trend is :rarer { becomes_rarer(before, after, shift.chest, shift.item) }
  }
}

// The chance decides, or else the average quantity. It's none if neither has changed.
pub fn trend(before: Odds, after: Odds) -> Trend? {
  claim (result == :rarer) == is_rarer(before.chance, after.chance)
  claim (result == :likelier) == is_rarer(after.chance, before.chance)

  if before == after { return none }
  if not are_alike(before.chance, after.chance, noticeable_scale) {
    return if after.chance.compare(before.chance) < 0 { :rarer } else { :likelier }
  }

  if before.average.is_near(after.average, noticeable_scale) { return none }
  if before.average.is_relatively_near(after.average, trusted_scale) { return none }
  if after.average.compare(before.average) < 0 { :fewer } else { :more }
}

// The two forecasts have to be of the same tables.
pub fn shifts(before: Forecast, after: Forecast) -> List<Shift> {
  claim every chest in after.pack.chests { has_all_rarer(result, before, after, chest) }
  claim has_no_false_rarer(result, before, after)

  var found = List<Shift>()
  for chest in after.pack.chests { found.append(chest_shifts(before, after, chest)) }

  found
}

fn chest_shifts(before: Forecast, after: Forecast, chest: TableId) -> List<Shift> {
  claim has_all_rarer(result, before, after, chest) and has_no_false_rarer(result, before, after)

  var found = List<Shift>()
  items = after.items(chest)
  for at, item in items {
    invariant every done in 0..at {
      if becomes_rarer(before, after, chest, items[done]) {
        lists_as_rarer(found, chest, items[done])
      }
    }

    was = before.odds(chest, item)
    now = after.odds(chest, item)
    found.push(Shift { chest, item, trend: trend(was, now) else continue, before: was, after: now })
  }

  found
}

// The text of the comparison file.
pub fn report(draft: Draft) -> Text {
  var text = "{draft.original.name}: the override compared with the original pack\n"
  if not draft.original.mods.is_empty() {
    text.add("Mods in both: {draft.original.mods.join(", ")}\n")
  }

  text.add("\n{settings_section(draft)}")

  changed = shifts(draft.before.value, draft.after.value)
  for chest in draft.after.pack.chests {
    name = draft.after.pack.tables[chest].name
    text.add("\n{chest_section(name, changed.filter(shift => shift.chest == chest))}")
  }

  text
    + "\nA chance is that of finding at least one in a chest, and an average is for one chest.\n"
    + "A wait is the number of chests within which half of all players find the item.\n"
}

// An own value is listed even if it's the pack's, since it holds its chest steady.
fn settings_section(draft: Draft) -> Text {
  var latest = Map<(Field, Name?), Setting>()
  for setting in draft.settings { latest[(Field.set_by(setting), setting.chest())] = setting }

  var rows: List<List<Text>> = [["Setting", "Was", "Now"]]
  for (field, chest), setting in latest {
    was = field.value_in(draft.original.value)
    if chest is none and setting == was { continue }
    rows.push([setting_label(setting), value_text(was), value_text(setting)])
  }

  if rows.size == 1 { return "No setting has changed.\n" }
  unicode.format_table(rows, [:left, :right, :right])
}

fn chest_section(chest: Name, changed: [Shift]) -> Text {
  if changed.is_empty() { return "Chest {chest}: no change\n" }

  var rows: List<List<Text>> = [
    ["Item", "Change", "Chance was", "now", "Average was", "now", "Wait was", "now"],
  ]
  for shift in changed {
    rows.push([
      shift.item,
      shift.trend.name,
      percent(shift.before.chance),
      percent(shift.after.chance),
      quantity(shift.before.average),
      quantity(shift.after.average),
      usual_wait(shift.before.chance),
      usual_wait(shift.after.chance),
    ])
  }

  "Chest {chest}\n"
    + unicode.format_table(rows, [:left, :left, :right, :right, :right, :right, :right, :right])
}
