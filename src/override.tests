test "an override reads back, and is written as a mod is" (settings: List<Setting>) {
  expect parse(encode(settings)) == settings
  expect mods.parse(encode(settings)).changes == settings.map(setting => mods.Change.set(setting))
}

test "an own value is a set with a chest" {
  set = `{"op":"set","field":"rolls","table":"gems","to":2`
  shared = parse(`{"changes": [` + set + "}]}")[0]
  expect parse(`{"changes": [` + set + `, "chest": "cave"}]}`) == [shared.for_chest("cave")]
  expect not encode([shared]).contains("chest")
}

test "a chest is refused on an essential mark, or if it isn't a name" {
  change = each(
    `"field": "essential", "item": "key", "to": true, "chest": "cave"`,
    `"field": "rolls", "table": "gems", "to": 2, "chest": null`,
    `"field": "nothing", "table": "gems", "to": 2, "chest": " "`,
  )
  expect parse(`{"changes": [{"op": "set", ` + change + "}]}") fails json.Error { .. }
}

test "a change that a save would drop is refused" {
  expect parse(`{"changes": [{"op": "add_chest", "table": "gems"}]}`) fails json.Error { .. }
}
