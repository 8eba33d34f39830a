import ./field { value_text }
import ./samples { Sketch, Tiny, define, typed }

type Kind = rolls | nothing | weight | count
data Edit { kind: Kind, table: Tiny, entry: Tiny, to: Tiny }

test "after any edits, the odds are those of a fresh start" (sketch: Sketch, edits: [Edit; 4]) {
  var draft = Draft(sketch.definition())
  for change in edits {
    (table, entry) = ("t{change.table}", "e{change.entry}")
    field: Field = match change.kind {
      :rolls => :rolls(table)
      :nothing => :nothing(table)
      :count if draft.original.tables[table].entries[change.entry].item is not none =>
        :count(table, entry)
      :count | :weight => :weight(table, entry)
    }

    draft = typed(draft, field, "{change.to}")
    expect value_text(draft.value(field)) == "{change.to}"
    expect draft.after.value == Forecast(draft.after.pack)
  }
}

test "a field is overridden once, and not at all when it's put back" {
  draft = Draft(define(`"chest": {"entries": [{"item": "key", "weight": 5}]}`))
  field = Field.weight("chest", "key")
  changed = typed(typed(draft, field, "6"), field, "7")
  expect changed.settings.size == 1 and changed.is_changed(field)
  expect typed(changed, field, "5").settings.is_empty()
}

test "an item is lost only while it's both essential and unobtainable" {
  draft = Draft(define(`"chest": {"entries": [{"item": "key"}]}`, essential: `"key"`))
  emptied = typed(draft, :rolls("chest"), "0")
  expect draft.lost.is_empty() and emptied.lost == ["key"]
  expect typed(emptied, :rolls("chest"), "0-1").lost.is_empty()
  expect typed(emptied, :essential("key"), "no").lost.is_empty()
}
