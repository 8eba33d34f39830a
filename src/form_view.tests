import ./amount { Amount }
import ./definition { Definition, Entry, Name }
import ./driver { Driver, back_tab, backspace, click, ctrl_c, down, escape, left, paste, right, up }
import ./example { diamond, example_disk, put_pack, to_diamond_weight, to_saddle_weight }
import ./field { Field }
import ./figures { quantity, unlucky_wait, usual_wait }
import ./mods { SetWeight, Setting }
import ./override

with Fs, Disk, FileInfo, FileControl = example_disk()

const original_diamond: List<Text> = ["3.55%", "1.99%", "6.60%"]

test "the form shows each outcome of a roll" {
  screen = Driver().screen
  expect screen.contains("dungeon rolls [2-4]") and screen.contains("→ gems 15 15/100 15.00%")
  expect screen.contains("nothing 20 20/100 20.00%")
}

test "an entry with an id shows what it gives, and is saved by its id" {
  Fs.files["pack/pack.json"] = concat([
    `{"name": "Ids", "chests": ["chest"], "tables": {"gems": {}, "ores": {}, "chest": {"entries": [`,
    `{"item": "coal", "id": "big"}, {"item": "coal", "id": "small"},`,
    `{"item": "torch", "id": "torch"}, {"table": "gems", "id": "bonus"},`,
    `{"table": "ores", "id": "ores"}]}}}`,
  ])
  var driver = Driver()
  for row in ["│ big (coal) 1", "│ small (coal) 1", "│ torch 1", "│→ bonus (gems) 1", "│→ ores 1"] {
    expect driver.screen.contains(row)
  }

  driver.press("{down}5\rs")
  expect override.parse(Fs.files["pack/override.json"])
    == [Setting.weight(SetWeight { table: "chest", entry: "big", to: 5 })]
  expect Fs.files["pack/comparison.txt"].contains("Weight of big in chest")
}

test "a weight that's typed changes the odds" {
  screen = Driver("1\r{to_saddle_weight}88\r").screen
  expect screen.contains("saddle [88] 1 88/176 50.00%")
  expect screen.contains("saddle 50.00% 31.48% 0.50 1 4")
}

test "moving on accepts a value, and Esc drops it" {
  expect Driver("{to_saddle_weight}5{right}2-3{down}").screen.contains("saddle 5 2-3 5/93")
  expect Driver("{to_saddle_weight}\r{backspace}5\r").screen.contains("saddle [15]")
  expect Driver("{to_saddle_weight}5{escape}").app.draft().settings.is_empty()
}

test "a wrong value stays in its field, with what to type" {
  var driver = Driver("4-2{down}")
  expect driver.screen.contains("[4-2_]") and driver.screen.contains("a rising range")
  driver.press("{backspace}6\r")
  expect driver.screen.contains("rolls [4-6]") and not driver.screen.contains("a rising range")
}

test "a paste goes into a field without its spaces, and Ctrl-C only drops what's typed" {
  var driver = Driver.small("{to_saddle_weight}2{paste(" 4 ")}")
  expect driver.screen.contains("saddle [24_]")
  driver.press("\r")
  expect driver.screen.contains("saddle 50.55%")
  driver.press("7{ctrl_c}")
  expect driver.screen.contains("saddle [24]")
  expect not driver.session.has_quit() and not driver.screen.contains("Save your changes")
}

test "a click doesn't carry a half-typed value to another field" {
  app = Driver("7{click(30, 7)}\r\r").app
  expect app.form.row == 3 and app.draft().settings.is_empty()
}

test "e marks an item as essential" {
  expect Driver("\te").screen.contains("★ bread")
  expect Driver("\tee").app.draft().settings.is_empty()
}

test "the selected field says which mods changed it" {
  story = "Weight of diamond in gems was 10: more_gems set 35, then hard_times set 10"
  expect Driver("{to_diamond_weight}7\r").screen.contains(story)
  expect Driver(to_diamond_weight + down).screen
    .contains("Weight of ruby in gems: more_gems added it")
}

test "each field of a table that a mod wrote says so" {
  var driver = Driver.small("{back_tab}{down}{down}\t")
  expect driver.screen.lines()[22] == "Rolls of shipwreck: sunken_ships wrote the table"
  driver.press(down)
  expect driver.screen.lines()[22] == "Weight of kelp in shipwreck: sunken_ships wrote the table"
}

test "r resets a field, and u undoes one change at a time" {
  expect Driver("5\r6\rr").app.draft().settings.is_empty()
  expect Driver("5\r6\rru").screen.contains("rolls [6]")
  expect Driver("5\r6\rruu").screen.contains("rolls [5]")
  expect Driver("5\ruu").screen.contains("nothing to undo")
}

test "the heaviest weight, which an out-of-reach chance gets, leaves the names readable" {
  screen = Driver("{to_diamond_weight}4294967295\r").screen
  expect screen.contains("diamond [4294967295] 1") and screen.contains("emerald 60 1-2")
}

test "a long value that's canceled leaves the form as it was" {
  expect Driver("{"1".repeat(70)}{escape}").screen == Driver().screen
}

test "80 columns show a row's name and all of its figures, whatever the values" {
  sizes: List<u32> = [1, 54_321, u32.max_value()]
  (weight, nothing, most) = (each(sizes), each(sizes), each(sizes))
  amount = Amount { least: most - 1, most }
  entries: List<Entry> = [Entry { item: "portal_key", weight, count: amount }]
  tables = Map.of_pairs([(Name("chest"), definition.Table { rolls: amount, nothing, entries })])
  put_pack(Definition { name: "Wide", chests: ["chest"], tables })

  var driver = Driver(down)
  share = percent(Fraction(weight, Int(weight) + nothing))
  expect driver.screen.lines().any(line => {
    line.contains("portal_key [{weight}] {amount} ") and line.contains(" {share} ")
  })

  odds = driver.app.draft().after.odds(0, "portal_key")
  waits = "{usual_wait(odds.chance)} {unlucky_wait(odds.chance)}"
  expect driver.screen.contains(
    "portal_key {percent(odds.chance)} {quantity(odds.average)} {waits}"
  )

  // The exact share is there too, if there's room.
  driver.session.resize((120, 30))
  driver.press(right)
  expect driver.screen.contains("{weight} [{amount}] {weight}/{Int(weight) + nothing} {share}")
}

test "c switches to the selected chest and back, which isn't saved or undone" {
  var driver = Driver.small("\t")
  expect driver.screen.contains("Editing: all chests")
  expect driver.screen.contains("c one chest u undo s save q quit")
  driver.press("cu")
  expect driver.screen.contains("Editing: dungeon only") and not driver.app.is_unsaved()
  expect driver.screen.contains("c all chests u undo s save q quit")
  driver.press("{back_tab}{back_tab}{down}")
  expect driver.screen.contains("Editing: mineshaft only")
  driver.press("c")
  expect driver.screen.contains("Editing: all chests")
}

test "an edit for all chests takes just the selected chest's own value, in one step of undo" {
  var driver = Driver()
  driver.select("dungeon", diamond)
  driver.press("c35\rc")
  driver.select("mineshaft", diamond)
  driver.press("20\r")
  expect driver.chances("diamond") == ["10.10%", "3.66%", "11.93%"]

  driver.select("dungeon", diamond)
  driver.press("50\r")
  expect driver.chances("diamond") == ["12.96%", "7.39%", "23.11%"]
  expect driver.app.draft().settings.all(setting => setting.chest() is none)
  driver.press("u")
  expect driver.chances("diamond") == ["10.10%", "3.66%", "11.93%"]

  driver.press("cr")
  expect driver.screen.contains("diamond [20]")
  before = copy driver.app
  driver.press("r")
  expect driver.app.draft() == before.draft()
  driver.press("cr")
  expect driver.chances("diamond") == original_diamond

  // The r that did nothing left nothing to undo.
  driver.press("uu")
  expect driver.chances("diamond") == ["10.10%", "3.66%", "11.93%"]
}

test "when editing all chests, r removes an own value before the shared one" {
  var driver = Driver("5\rc6\rcr")
  expect driver.screen.contains("rolls [5]")
  driver.press("r")
  expect driver.app.draft().settings.is_empty()
}

test "an edit for all chests takes the own value, even if either has that number already" {
  value = each("5", "6")
  driver = Driver("5\rc6\rc{value}\r")
  expect driver.app.draft().settings == Driver("{value}\r").app.draft().settings
}

test "for all chests, an own value that's opened and accepted becomes the shared one" {
  var driver = Driver.small()
  driver.select("dungeon", diamond)
  driver.press("c35\rc\r{escape}")
  expect driver.screen.contains("diamond [*35]")

  driver.press("\r{down}")
  expect driver.app.draft().settings
    == [Setting.weight(SetWeight { table: "gems", entry: "diamond", to: 35 })]
  expect driver.chances("diamond") == ["10.10%", "5.72%", "18.24%"]

  driver.press("u{up}")
  expect driver.screen.contains("diamond [*35]") and driver.screen.contains("shared one is 10.")
  expect driver.chances("diamond") == ["10.10%", "1.99%", "6.60%"]
}

test "rolls, nothing and a count can be a chest's own, and give the shares that it uses" {
  var driver = Driver("c")
  for (field, value) in [
    (Field.rolls("gems"), "2"),
    (Field.nothing("gems"), "25"),
    (Field.count("gems", "diamond"), "2-4"),
  ] {
    driver.select("mineshaft", field)
    driver.press("{value}\r")
  }

  expect driver.chances("diamond") == ["3.55%", "3.19%", "6.60%"]
  expect driver.screen.contains("diamond 3.19% 1.99% 0.10 ") and driver.screen.contains(" 10/150 ")
  driver.press("\r")
  expect driver.screen.contains("[2-4_]")
  driver.press(escape)
  driver.select("dungeon", diamond)
  expect driver.screen.contains("diamond [10] 1 10/125 ")
}

test "an essential mark is pack-wide, even when editing one chest" {
  expect Driver("c\te").app.draft().settings == Driver("\te").app.draft().settings
}

test "an own value and its chest are marked, and the shared value shows when it's selected" {
  var driver = Driver.small()
  driver.select("dungeon", diamond)
  expect not driver.screen.contains("*")
  driver.press("c35\r")
  expect driver.screen.contains("diamond [*35] 1 35/150 ") and driver.screen.contains("│*dungeon")
  expect driver.screen.contains("* Own value. The shared one is 10.")
  expect driver.screen.contains("gems was 10: more_gems set 35, then hard_times set 10")

  driver.press(right)
  expect driver.screen.contains("diamond *35 [1]") and not driver.screen.contains("shared one")
  driver.select("mineshaft", diamond)
  expect driver.screen.contains("diamond [10] 1 10/125 ") and driver.screen.count("*") == 1

  driver.press("c20\r")
  driver.select("dungeon", diamond)
  expect driver.screen.contains("The shared one is 20.")
  driver.press("r")
  expect not driver.screen.contains("*")
}

test "the widest own value fits 80 by 24, beside the widest shared one" {
  var driver = Driver.small()
  driver.select("dungeon", :count("gems", "diamond"))
  driver.press("4294967293-4294967294\rc4294967294-4294967295\r{left}4294967295{right}")
  expect driver.screen.contains("diamond *4294967295 [*4294967294-4294967295] ")
  expect driver.screen.contains("The shared one is 4294967293-4294967294.")
  expect driver.screen.contains("Editing: dungeon only")
}
