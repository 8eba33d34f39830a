import io
import ./driver { Driver, back_tab, ctrl_c, down, escape, page_down }
import ./example { diamond, example_disk, to_diamond_odds, to_portal_key_odds }
import ./override

with Fs, Disk, FileInfo, FileControl = example_disk()

fn shows_rarer(driver: Driver, find: Str) -> Bool {
  driver.screen.lines().any(line => line.contains("rarer") and line.contains(find))
}

test "typing a chance shows the weight, and what gets rarer in every chest" {
  driver = Driver("{to_diamond_odds}10")
  expect driver.screen.contains("The nearest weight is 35, which gives 10.10%.")
  expect driver.screen.contains("rarer 19.93% → 16.84% emerald in dungeon")
  expect driver.screen.count("rarer") == 9
  expect shows_rarer(
    driver,
    "{each("emerald", "opal", "ruby")} in {each("mineshaft", "shipwreck")}",
  )
  expect driver.app.draft().settings.is_empty()
}

test "Enter applies the weight, and Esc doesn't" {
  expect Driver("{to_diamond_odds}\r1 in 10\r").screen.contains("diamond 10.10% 3.55%")
  expect Driver("{to_diamond_odds}10\ru").app.draft().settings.is_empty()

  app = Driver("{to_diamond_odds}10{escape}").app
  expect app.chance_dialog is none and app.draft().settings.is_empty()
}

test "a chance that's out of one weight's reach can be had from another" {
  var driver = Driver("{to_portal_key_odds}20")
  expect driver.screen.contains("Out of reach: this weight can only give 0% to 8.70%.")
  driver.press(down)
  expect not driver.screen.contains("Out of reach") and shows_rarer(driver, "saddle in dungeon")
}

test "it warns before an essential item is lost" {
  var driver = Driver("{to_portal_key_odds}0")
  expect driver.screen.contains("no chest would give portal_key")

  // Without relics in dungeons, the key can still be found in shipwrecks.
  driver.press(down)
  expect driver.screen.contains("weight is 0") and not driver.screen.contains("block saving")
}

test "Enter does nothing until a chance is typed" {
  driver = Driver("{to_diamond_odds}101\r")
  expect driver.screen.contains("Type a percentage") and driver.app.draft().settings.is_empty()
}

test "Page Down shows the effects that don't fit" {
  var driver = Driver()
  driver.session.resize((80, 16))
  driver.press("{to_diamond_odds}10")
  expect not shows_rarer(driver, "ruby in shipwreck")
  driver.press(page_down)
  expect shows_rarer(driver, "ruby in shipwreck") and driver.screen.contains("weight is 35")
}

test "it says that nothing else becomes rarer only if that's so" {
  expect Driver("{to_diamond_odds}3.55").screen.contains("Nothing else becomes rarer.")

  driver = Driver("{to_diamond_odds}1")
  expect not driver.screen.contains("Nothing else") and driver.screen.count("rarer") == 2
  expect shows_rarer(driver, "diamond in {each("mineshaft", "shipwreck")}")
}

test "an item whose chance stays the same is shown by its average" {
  Fs.files["pack/pack.json"] = concat([
    `{"name": "Coins", "chests": ["chest"], "tables": {`,
    `"purse": {"entries": [{"item": "amber"}, {"item": "coin"}]},`,
    `"hoard": {"nothing": 1, "entries": [{"item": "coin", "count": 9}]},`,
    `"chest": {"entries": [{"table": "purse"}, {"table": "hoard"}]}}}`,
  ])
  expect Driver("\t37.5{down}").screen.contains("fewer 2.50 → 1.50 coin in chest")
}

fn effect_lines(driver: Driver) -> List<Text> {
  driver.screen.lines().filter(line => line.contains("→")).map(line => line.replace("│", "").trim())
}

test "c in the dialog makes the chance one chest's own, and a save keeps it so" {
  var driver = Driver.small("{to_diamond_odds}10")
  expect driver.screen.contains("Editing: all chests")
  driver.press("c")
  expect driver.screen.contains("Editing: dungeon only")
  expect driver.screen.contains("The nearest weight is 35, which gives 10.10%.")
  expect effect_lines(driver) == [
    "rarer 19.93% → 16.84% emerald in dungeon",
    "rarer 5.87% → 4.91% opal in dungeon",
    "rarer 10.38% → 8.70% ruby in dungeon",
  ]

  driver.press("\r")
  expect driver.chances("diamond") == ["10.10%", "1.99%", "6.60%"]
  expect driver.screen.contains("The weight of diamond in gems is now 35 for dungeon only.")
  driver.select("dungeon", diamond)
  expect driver.screen.contains("diamond [*35]") and driver.screen.contains("shared one is 10.")
  driver.select(each("mineshaft", "shipwreck"), diamond)
  expect driver.screen.contains("diamond [10]")

  driver.press("s")
  saved = io.read_text("pack/override.json")
  expect override.parse(saved).size == 1 and saved.contains(`"chest": "dungeon"`)
  expect io.read_text("pack/comparison.txt").lines().filter(line => line.starts_with("Chest "))
    == ["Chest dungeon", "Chest mineshaft: no change", "Chest shipwreck: no change"]

  reopened = Driver()
  expect reopened.chances("diamond") == ["10.10%", "1.99%", "6.60%"]
  expect reopened.screen.contains("Editing: all chests")
}

test "c keeps the typed chance and the chosen entry, and the switch outlasts the dialog" {
  var driver = Driver("{to_diamond_odds}1{down}c0")
  expect driver.screen == Driver("c{to_diamond_odds}10{down}").screen
  driver.press("c")
  expect driver.screen == Driver("{to_diamond_odds}10{down}").screen
  driver.press("c{escape}")
  expect driver.screen.contains("Editing: dungeon only")
}

test "c does nothing while the question about quitting covers the dialog" {
  expect Driver("9\r{to_diamond_odds}10{ctrl_c}c{escape}").screen.contains("Editing: all chests")
}

test "an own value that equals the shared one holds its chest steady" {
  var driver = Driver("c")
  driver.select("shipwreck", diamond)
  driver.press("10\r")
  expect driver.chances("diamond") == ["3.55%", "1.99%", "6.60%"] and driver.app.is_unsaved()

  driver.select("dungeon", diamond)
  driver.press("c{to_diamond_odds}10")
  expect effect_lines(driver).size == 7 and not driver.screen.contains("in shipwreck")
  driver.press("\rs")
  expect driver.chances("diamond") == ["10.10%", "5.72%", "6.60%"]

  saved = override.parse(io.read("pack/override.json"))
  expect saved.map(setting => setting.chest()) == ["shipwreck", none]
  io.save("pack/override.json", override.encode(each(saved, saved.reversed())))
  expect Driver().chances("diamond") == ["10.10%", "5.72%", "6.60%"]
}

test "for all chests, the dialog says that the chest's own weight goes, and what the others get" {
  var driver = Driver("c{to_diamond_odds}10\r10")
  expect driver.screen.contains("diamond in gems, now *35") and effect_lines(driver).is_empty()
  expect not driver.screen.contains("would remove")

  driver.press("c")
  expect driver.screen.contains("That would remove this chest's own weight of 35.")
  expect effect_lines(driver).size == 8 and not driver.screen.contains("emerald in dungeon")
  driver.press("\r")
  expect driver.app.draft().settings == Driver("{to_diamond_odds}10\r").app.draft().settings
}

test "it warns of a lost essential item only if the other chests lose it too" {
  var driver = Driver("c{to_portal_key_odds}0")
  expect driver.screen.contains("weight is 0") and not driver.screen.contains("block saving")
  driver.press("{escape}{back_tab}")
  driver.select("shipwreck", :weight("relics", "portal_key"))
  driver.press("0\r")
  driver.select("dungeon", diamond)
  driver.press("{to_portal_key_odds}0")
  expect driver.screen.contains("no chest would give portal_key")
}

test "a filter narrows the list, and what's saved is the same without it" {
  var plain = Driver("{to_diamond_odds}2")
  expect effect_lines(plain).size == 11 and not plain.screen.contains("Filter")
  plain.press("\rs")
  saved = replace(edit Fs.files, example_disk().files)
  expect saved.has("pack/override.json") and saved.has("pack/comparison.txt")

  var driver = Driver.small_in_odds("/dia\r2")
  expect driver.screen.contains("Filter: dia 2 of 11 ")
  expect driver.screen.contains("The nearest weight is 5, which gives 1.86%.")
  expect effect_lines(driver)
    == ["rarer 1.99% → 1.04% diamond in mineshaft", "rarer 6.60% → 3.49% diamond in shipwreck"]
  driver.press(escape)
  expect driver.app.chance_dialog is none and driver.screen.contains("Filter: dia 1 of 9")
  driver.press("2\rs")
  expect Fs.files == saved
}

test "the dialog shows the filter before a chance is typed, and takes / as part of a ratio" {
  var driver = Driver.small_in_odds("/dia\r\r")
  expect driver.screen.contains("Type a percentage") and driver.screen.contains("Filter: dia ")
  driver.press("1/10")
  expect driver.screen.contains("weight is 35") and driver.screen.contains("Filter: dia ")
}

test "items that become rarer outside the filter are listed after those that match" {
  driver = Driver.small_in_odds("/dia\r10")
  all_lines = effect_lines(Driver("{to_diamond_odds}10"))
  expect effect_lines(Driver("\t/dia\r10")) == all_lines[9..] + all_lines[..9]
  expect driver.screen.contains("Filter: dia 2 of 11, then 9 rarer outside it")

  (above, some(below)) = driver.screen.cut_text("Also rarer") else panic("there's no heading")
  expect above.count("→") == 2 and below.contains("emerald in dungeon")
}

test "a filter doesn't match a chest's name, or make it seem that nothing becomes rarer" {
  expect Driver.small_in_odds("/i\r2").screen.contains("Filter: i 2 of 11 ")

  driver = Driver.small_in_odds("/dia\r10c")
  expect driver.screen.contains("0 of 3, then 3 rarer") and effect_lines(driver).size == 3
  expect not driver.screen.contains("Nothing else")
}

test "a filter doesn't hide the warning about an essential item" {
  var driver = Driver("c")
  driver.select("shipwreck", :weight("relics", "portal_key"))
  driver.press("0\r")
  driver.select("dungeon", diamond)
  driver.press("\t/apple\r0{down}")
  expect driver.screen.contains("no chest would give portal_key")
}

test "paging through a filtered list skips no line" {
  var driver = Driver.small_in_odds("/dia\r10"), seen = Set<Text>()
  driver.session.resize((80, each(13..=24)))
  driver.press("")
  for _ in 0..12 {
    seen.extend(effect_lines(driver).map(line => line.replace("┃", "").trim()))
    driver.press(page_down)
  }

  expect seen == Set.of(effect_lines(Driver("{to_diamond_odds}10")))
}
