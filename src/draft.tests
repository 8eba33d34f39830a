import ./field { value_text }
import ./figures { percent }
import ./mods { SetEssential }
import ./samples { Sketch, Tiny, define, own, typed }

type Kind = rolls | nothing | weight | count
data Edit { kind: Kind, table: Tiny, entry: Tiny, to: Tiny }

test "after any edits, the odds are those of a fresh start" (sketch: Sketch, edits: [Edit; 4]) {
  var draft = Draft(sketch.definition())
  for change in edits {
    (table, entry) = ("t{change.table}", "e{change.entry}")
    field: Field = match change.kind {
      :rolls => :rolls(table)
      :nothing => :nothing(table)
      :count if draft.original.tables[table].entries[change.entry].item is not none =>
        :count(table, entry)
      :count | :weight => :weight(table, entry)
    }

    draft = typed(draft, field, "{change.to}")
    expect value_text(draft.value(field)) == "{change.to}"
    expect draft.after.value == Forecast(draft.after.pack)
  }
}

test "a field is overridden once, and not at all when it's put back" {
  draft = Draft(define(`"chest": {"entries": [{"item": "key", "weight": 5}]}`))
  field = Field.weight("chest", "key")
  changed = typed(typed(draft, field, "6"), field, "7")
  expect changed.settings.size == 1 and changed.is_changed(field, chest: none)
  expect typed(changed, field, "5").settings.is_empty()
}

test "an item is lost only while it's both essential and unobtainable" {
  draft = Draft(define(`"chest": {"entries": [{"item": "key"}]}`, essential: `"key"`))
  emptied = typed(draft, :rolls("chest"), "0")
  expect draft.lost.is_empty() and emptied.lost == ["key"]
  expect typed(emptied, :rolls("chest"), "0-1").lost.is_empty()
  unmarked = emptied.with_edit(:essential(SetEssential { item: "key", to: false }), selected: none)
  expect unmarked.lost.is_empty()
}

fn chances(draft: Draft, item: Name) -> List<Text> {
  draft.after.pack.chests.map(chest => percent(draft.after.odds(chest, item).chance))
}

const nested_chests = `"pool": {"entries": [{"item": "gold"}, {"item": "coal"}]},`
  + `"b": {"entries": [{"table": "pool"}]}, "a": {"entries": [{"table": "pool"}, {"table": "b"}]}`

test "a chest that calls another's table doesn't get that chest's own values" {
  draft = Draft(define(nested_chests, chests: `"a", "b"`))
  for_b = own("b", :weight("pool", "gold"), "3")
  for_a = own("a", :weight("pool", "gold"), "9")
  expect chances(draft, "gold") == ["50.00%", "50.00%"]
  expect chances(draft.with_settings([for_b]), "gold") == ["50.00%", "75.00%"]
  expect chances(draft.with_settings([for_b, for_a]), "gold") == ["90.00%", "75.00%"]
  expect chances(draft.with_settings([own("b", :rolls("b"), "0")]), "gold") == ["50.00%", "0%"]
}

test "an own value wins over a shared one, whichever comes first" {
  draft = Draft(define(nested_chests, chests: `"a", "b"`))
  for_b = own("b", :weight("pool", "gold"), "3")
  shared = own("b", :weight("pool", "gold"), "9").for_chest(none)
  tuned = draft.with_settings(each([for_b, shared], [shared, for_b]))
  expect chances(tuned, "gold") == ["90.00%", "75.00%"]
}

test "an essential item is judged by each chest's odds with its own values" {
  draft = Draft(define(nested_chests, chests: `"a", "b"`, essential: `"gold"`))
  gold = Field.weight("pool", "gold")
  expect draft.with_settings([own("a", gold, "0")]).lost.is_empty()
  expect draft.with_settings([own("a", gold, "0"), own("b", gold, "0")]).lost == ["gold"]
  expect draft.with_settings([own("a", gold, "0").for_chest(none), own("b", gold, "1")]).lost == []
}
