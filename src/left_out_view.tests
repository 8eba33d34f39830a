import io
import ./driver { Driver, ctrl_c, down, escape, page_down }
import ./example { example_disk, to_saddle_weight, update_mod }
import ./mods { SetNothing, SetWeight, Setting }
import ./override
import ./pack_paths { Unusable }

with Fs, Disk, FileInfo, FileControl = example_disk()

const saddle_24 = Setting.weight(SetWeight { table: "dungeon", entry: "saddle", to: 24 })

// Saves weights for saddle and diamond, and then a mod's update removes diamond.
fn outdate_override() {
  _ = Driver("{to_saddle_weight}24{down.repeat(9)}35\rsq")
  update_mod(`{"op": "remove_entry", "table": "gems", "entry": "diamond"}`)
}

// Opens the pack, and presses the keys once its list has been seen.
fn answered(keys: Str) -> Driver {
  var driver = Driver()
  driver.answer(keys)
  driver
}

// The words inside the dialog, after these keys.
fn listed(edit driver: Driver, keys: Str = "") -> Text {
  driver.answer(keys)
  driver.words()
}

test "a setting that no longer fits is listed, and the others are kept" {
  outdate_override()
  var driver = Driver.small()
  expect driver.screen.contains("1 setting left out")
  expect listed(edit driver)
    .contains("Weight of diamond in gems: 35 table gems has no entry diamond")

  driver.press(each("\r", escape))
  expect not driver.screen.contains("left out") and driver.screen.contains("unsaved changes")
  driver.press("\t{down.repeat(9)}")
  expect driver.screen.contains("saddle 50.55% 31.48%")
}

test "a key that's held from before the list opens doesn't close it" {
  outdate_override()
  var driver = Driver()
  for _ in 0..60 {
    driver.press("\r")
    driver.wait(33ms)
  }

  expect driver.screen.contains("1 setting left out")
  driver.wait(100ms)
  driver.press("\r")
  expect not driver.screen.contains("left out")
}

test "nor do keys that have queued up, however long each piece of the queue takes to read" {
  outdate_override()
  var driver = Driver()
  for _ in 0..60 {
    driver.session.advance(1s)
    driver.press("\r\r")
  }

  expect driver.screen.contains("1 setting left out")
}

test "keys that came too early don't keep one from working after half a second" {
  outdate_override()
  var driver = Driver("\r")
  early = Duration.from_ms(each(1, 200, 399))
  driver.wait(early)
  driver.press("\r")
  driver.wait(500ms - early)
  expect driver.screen.contains("1 setting left out")
  driver.press("\r")
  expect not driver.screen.contains("left out")
}

test "the form has the focus once the list is closed" {
  outdate_override()
  expect answered("\r7\r").screen.contains("rolls [7]")
}

test "the override stays as it was until a save, which drops what was listed" {
  outdate_override()
  files = copy Fs.files
  var driver = answered(each("\rq", "q", ctrl_c))
  expect driver.screen.contains("Save your changes")
  driver.press("d")
  expect driver.session.has_quit() and Fs.files == files

  expect answered("\rsq").session.has_quit()
  expect override.parse(io.read("pack/override.json")) == [saddle_24]
  screen = Driver().screen
  expect not screen.contains("left out") and not screen.contains("unsaved")
}

test "nothing is saved while the list is open, and asking to quit doesn't lose it" {
  outdate_override()
  files = copy Fs.files
  keys = each("s", "qs", "{ctrl_c}s", "q{escape}", "{ctrl_c}{escape}s")
  driver = answered(keys)
  expect driver.screen.contains("Weight of diamond in gems: 35")
  expect driver.screen.contains("Not saved: check the settings")
    == (keys == "qs" or keys == "{ctrl_c}s")
  expect Fs.files == files and not driver.session.has_quit()
}

test "each setting has its own reason" {
  io.save("pack/override.json", concat([
    `{"changes": [{"op": "set", "field": "rolls", "table": "tower", "to": 2},`,
    `{"op": "set", "field": "count", "table": "dungeon", "entry": "gems", "to": 2},`,
    `{"op": "set", "field": "weight", "table": "supplies", "entry": "cake", "to": 5},`,
    `{"op": "set", "field": "weight", "table": "dungeon", "entry": "saddle", "to": 24}]}`,
  ]))
  var driver = Driver.small()
  expect driver.screen.contains("3 settings left out")
  expect listed(edit driver).contains(
    "Rolls of tower: 2 there's no table tower "
      + "Count of gems in dungeon: 2 gems in dungeon calls a table, so it can't have a count "
      + "Weight of cake in supplies: 5 table supplies has no entry cake"
  )
  driver.press("\r\t{down.repeat(9)}")
  expect driver.screen.contains("saddle 50.55%")
}

test "an own value is left out if its chest isn't one, or doesn't reach its table" {
  diamond = `{"op": "set", "field": "weight", "table": "gems", "entry": "diamond", `
  io.save("pack/override.json", concat([
    `{"changes": [` + diamond + `"to": 35, "chest": "tower"},`,
    diamond + `"to": 20, "chest": "gems"},`,
    `{"op": "set", "field": "rolls", "table": "relics", "to": 2, "chest": "mineshaft"},`,
    `{"op": "set", "field": "count", "table": "dungeon", "entry": "gems", "to": 2,`,
    `"chest": "dungeon"}]}`,
  ]))
  var driver = Driver.small()
  expect listed(edit driver).contains(
    "Weight of diamond in gems for tower: 35 tower isn't a chest "
      + "Weight of diamond in gems for gems: 20 gems isn't a chest "
      + "Rolls of relics for mineshaft: 2 mineshaft doesn't reach relics "
      + "Count of gems in dungeon for dungeon: 2 gems in dungeon calls a table"
  )
  expect driver.app.draft().after == driver.app.draft().before
}

test "each of 100 settings can be read on 80 by 24" {
  settings = List.filled_by(100, at => Setting.nothing(SetNothing { table: "t{at}", to: u32(at) }))
  io.save("pack/override.json", override.encode(settings))
  (key, presses) = each((down, 200), (page_down, 15))
  var driver = Driver.small(), seen = listed(edit driver)
  for _ in 0..presses { seen.add(listed(edit driver, key) + " ") }
  for at in 0..100 {
    expect seen.contains("Weight of nothing in t{at}: {at} ")
    expect seen.contains("there's no table t{at} ")
  }
}

test "so can one whose name is more than a screenful" {
  parts = List.filled_by(400, at => "<{at}>")
  gap = each("", " ")
  setting = Setting.nothing(SetNothing { table: parts.join(gap), to: 4_294_967_295 })
  io.save("pack/override.json", override.encode([setting]))
  var driver = Driver.small(), seen = listed(edit driver)
  for _ in 0..60 { seen.add(listed(edit driver, down)) }
  joined = seen.replace(" ", "")
  expect parts.all(part => joined.contains(part))
  expect joined.contains("<399>:4294967295there'snotable<0>")
}

test "a weight of -1 is still refused, even for an entry that's gone" {
  entry = each("diamond", "jade")
  io.save("pack/override.json", concat([
    `{"changes": [{"op": "set", "field": "weight", "table": "gems", "to": -1, "entry": "`,
    entry,
    `"}]}`,
  ]))
  expect Driver() fails Unusable { .. }
}
