import ./pack { link }
import ./samples { define }

const tables = `"chest": {"entries": [{"item": "bread"}, {"table": "gems"}]}, "gems": {}`

fn modded(changes: [Str]) -> Definition {
  var source = define(tables)
  for change in parse(`{"changes": [` + changes.join(",") + "]}").changes {
    apply(edit source, change)
  }

  source
}

test "each kind of change does what it says, and a later one wins" {
  changed = modded([
    `{"op": "put_table", "table": "gems", "contents": {"entries": [{"item": "opal"}]}}`,
    `{"op": "add_chest", "table": "gems"}`,
    `{"op": "add_entry", "table": "gems", "entry": {"item": "ruby", "weight": 4}}`,
    `{"op": "remove_entry", "table": "chest", "entry": "bread"}`,
    `{"op": "set", "field": "rolls", "table": "chest", "to": "2-3"}`,
    `{"op": "set", "field": "nothing", "table": "gems", "to": 6}`,
    `{"op": "set", "field": "weight", "table": "gems", "entry": "ruby", "to": 8}`,
    `{"op": "set", "field": "weight", "table": "gems", "entry": "ruby", "to": 9}`,
    `{"op": "set", "field": "count", "table": "gems", "entry": "opal", "to": 5}`,
    `{"op": "set", "field": "essential", "item": "opal", "to": true}`,
    `{"op": "set", "field": "essential", "item": "ruby", "to": true}`,
    `{"op": "set", "field": "essential", "item": "opal", "to": false}`,
  ])
  expected = `"chest": {"rolls": "2-3", "entries": [{"table": "gems"}]}, "gems": {"nothing": 6,`
    + `"entries": [{"item": "opal", "count": 5}, {"item": "ruby", "weight": 9}]}`
  expect changed == define(expected, chests: `"chest", "gems"`, essential: `"ruby"`)
}

test "a change that doesn't fit is refused" {
  removal = `{"op": "remove_entry", "table": "chest", "entry": "bread"}`
  expect modded([removal, removal]) fails Misfit.no_entry("chest", "bread")

  addition = `{"op": "add_entry", "table": "chest", "entry": {"item": "bread"}}`
  expect modded([addition]) fails Misfit.entry_exists("chest", "bread")

  rolls = `{"op": "set", "field": "rolls", "table": "vault", "to": 2}`
  expect modded([rolls]) fails Misfit.no_table("vault")

  count = `{"op": "set", "field": "count", "table": "chest", "entry": "gems", "to": 2}`
  expect modded([count]) fails Misfit.count_of_call("chest", "gems")
}

test "a loop that a mod closes is refused" {
  changed = modded([`{"op": "add_entry", "table": "gems", "entry": {"table": "chest"}}`])
  expect link(changed) fails :calls_itself(_)
}
