test "an override reads back, and is also a mod" (settings: List<Setting>) {
  expect parse(encode(settings)) == settings
  expect mods.parse(encode(settings)).changes == settings.map(setting => mods.Change.set(setting))
}

test "a change that a save would drop is refused" {
  expect parse(`{"changes": [{"op": "add_chest", "table": "gems"}]}`) fails json.Error { .. }
}
