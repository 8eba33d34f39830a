import ./driver { Driver, down, escape }
import ./samples { example_disk }

with Fs, Disk, FileInfo, FileControl = example_disk()

const to_diamond = "\t" + down
const to_portal_key = "\t" + down.repeat(5)

fn shows_rarer(driver: Driver, find: Str) -> Bool {
  driver.screen.lines().any(line => line.contains("rarer") and line.contains(find))
}

test "typing a chance shows the weight, and what gets rarer in every chest" {
  driver = Driver("{to_diamond}10")
  expect driver.screen.contains("The nearest weight is 35, which gives 10.10%.")
  expect driver.screen.contains("rarer 19.93% → 16.84% emerald in dungeon")
  expect driver.screen.count("rarer") == 9
  expect shows_rarer(
    driver,
    "{each("emerald", "opal", "ruby")} in {each("mineshaft", "shipwreck")}",
  )
  expect driver.app.draft.settings.is_empty()
}

test "Enter applies the weight, and Esc doesn't" {
  expect Driver("{to_diamond}\r1 in 10\r").screen.contains("diamond 10.10% 3.55%")
  expect Driver("{to_diamond}10\ru").app.draft.settings.is_empty()

  app = Driver("{to_diamond}10{escape}").app
  expect app.wish is none and app.draft.settings.is_empty()
}

test "a chance that's out of one weight's reach can be had from another" {
  var driver = Driver("{to_portal_key}20")
  expect driver.screen.contains("Out of reach: this weight can only give 0% to 8.70%.")
  driver.press(down)
  expect not driver.screen.contains("Out of reach") and shows_rarer(driver, "saddle in dungeon")
}

test "it warns before an essential item is lost" {
  var driver = Driver("{to_portal_key}0")
  expect driver.screen.contains("no chest would give portal_key")

  // Without relics in dungeons, the key can still be found in shipwrecks.
  driver.press(down)
  expect driver.screen.contains("weight is 0") and not driver.screen.contains("block saving")
}

test "Enter does nothing until a chance is typed" {
  driver = Driver("{to_diamond}101\r")
  expect driver.screen.contains("Type a percentage") and driver.app.draft.settings.is_empty()
}

test "Page Down shows the effects that don't fit" {
  var driver = Driver()
  driver.session.resize((80, 16))
  driver.press("{to_diamond}10")
  expect not shows_rarer(driver, "ruby in shipwreck")
  driver.press("\x1b[6~")
  expect shows_rarer(driver, "ruby in shipwreck") and driver.screen.contains("weight is 35")
}

test "it says that nothing else becomes rarer only if that's so" {
  expect Driver("{to_diamond}3.55").screen.contains("Nothing else becomes rarer.")

  driver = Driver("{to_diamond}1")
  expect not driver.screen.contains("Nothing else") and driver.screen.count("rarer") == 2
  expect shows_rarer(driver, "diamond in {each("mineshaft", "shipwreck")}")
}

test "an item whose chance stays the same is shown by its average" {
  Fs.files["pack/pack.json"] = concat([
    `{"name": "Coins", "chests": ["chest"], "tables": {`,
    `"purse": {"entries": [{"item": "amber"}, {"item": "coin"}]},`,
    `"hoard": {"nothing": 1, "entries": [{"item": "coin", "count": 9}]},`,
    `"chest": {"entries": [{"table": "purse"}, {"table": "hoard"}]}}}`,
  ])
  expect Driver("\t37.5{down}").screen.contains("fewer 2.50 → 1.50 coin in chest")
}
