import json
import ./amount { Amount }
import ./definition { Definition, Entry, Name }
import ./driver { Driver, down, escape, right }
import ./figures { quantity, unlucky_wait, usual_wait }
import ./mods { SetWeight, Setting }
import ./override
import ./samples { example_disk }

with Fs, Disk, FileInfo, FileControl = example_disk()

const to_saddle = down.repeat(3)

test "the form shows each outcome of a roll" {
  screen = Driver().screen
  expect screen.contains("dungeon rolls [2-4]") and screen.contains("→ gems 15 15/100 15.00%")
  expect screen.contains("nothing 20 20/100 20.00%")
}

test "an entry with an id shows what it gives, and is saved by its id" {
  Fs.files["pack/pack.json"] = concat([
    `{"name": "Ids", "chests": ["chest"], "tables": {"gems": {}, "ores": {}, "chest": {"entries": [`,
    `{"item": "coal", "id": "big"}, {"item": "coal", "id": "small"},`,
    `{"item": "torch", "id": "torch"}, {"table": "gems", "id": "bonus"},`,
    `{"table": "ores", "id": "ores"}]}}}`,
  ])
  var driver = Driver()
  for row in ["│ big (coal) 1", "│ small (coal) 1", "│ torch 1", "│→ bonus (gems) 1", "│→ ores 1"] {
    expect driver.screen.contains(row)
  }

  driver.press("{down}5\rs")
  expect override.parse(Fs.files["pack/override.json"])
    == [Setting.weight(SetWeight { table: "chest", entry: "big", to: 5 })]
  expect Fs.files["pack/comparison.txt"].contains("Weight of big in chest")
}

test "a weight that's typed changes the odds" {
  screen = Driver("1\r{to_saddle}88\r").screen
  expect screen.contains("saddle [88] 1 88/176 50.00%")
  expect screen.contains("saddle 50.00% 31.48% 0.50 1 4")
}

test "moving on accepts a value, and Esc drops it" {
  expect Driver("{to_saddle}5{right}2-3{down}").screen.contains("saddle 5 2-3 5/93")
  expect Driver("{to_saddle}\r\x7f5\r").screen.contains("saddle [15]")
  expect Driver("{to_saddle}5{escape}").app.draft.settings.is_empty()
}

test "a wrong value stays in its field, with what to type" {
  var driver = Driver("4-2{down}")
  expect driver.screen.contains("[4-2_]") and driver.screen.contains("a rising range")
  driver.press("\x7f6\r")
  expect driver.screen.contains("rolls [4-6]") and not driver.screen.contains("a rising range")
}

test "a click doesn't carry a half-typed value to another field" {
  app = Driver("7\x1b[<0;30;7M\r\r").app
  expect app.row == 3 and app.draft.settings.is_empty()
}

test "e marks an item as essential" {
  expect Driver("\te").screen.contains("★ bread")
  expect Driver("\tee").app.draft.settings.is_empty()
}

test "the selected field says which mods changed it" {
  to_diamond = down.repeat(12)
  story = "Weight of diamond in gems was 10: more_gems set 35, then hard_times set 10"
  expect Driver("{to_diamond}7\r").screen.contains(story)
  expect Driver(to_diamond + down).screen.contains("Weight of ruby in gems: more_gems added it")
}

test "r resets a field, and u undoes one change at a time" {
  expect Driver("5\r6\rr").app.draft.settings.is_empty()
  expect Driver("5\r6\rru").screen.contains("rolls [6]")
  expect Driver("5\r6\rruu").screen.contains("rolls [5]")
  expect Driver("5\ruu").screen.contains("nothing to undo")
}

test "the heaviest weight, which an out-of-reach chance gets, leaves the names readable" {
  screen = Driver("{down.repeat(12)}4294967295\r").screen
  expect screen.contains("diamond [4294967295] 1") and screen.contains("emerald 60 1-2")
}

test "a long value that's canceled leaves the form as it was" {
  expect Driver("{"1".repeat(70)}{escape}").screen == Driver().screen
}

test "80 columns show a row's name and all of its figures, whatever the values" {
  sizes: List<u32> = [1, 54_321, u32.max_value()]
  (weight, nothing, most) = (each(sizes), each(sizes), each(sizes))
  amount = Amount { least: most - 1, most }
  entries: List<Entry> = [Entry { item: "portal_key", weight, count: amount }]
  tables = Map.of_pairs([(Name("chest"), definition.Table { rolls: amount, nothing, entries })])
  pack = Definition { name: "Wide", chests: ["chest"], tables }
  Fs.files["pack/pack.json"] = json.encode(pack).into_bytes()

  var driver = Driver(down)
  share = percent(Fraction(weight, Int(weight) + nothing))
  expect driver.screen.lines().any(line => {
    line.contains("portal_key [{weight}] {amount} ") and line.contains(" {share} ")
  })

  odds = driver.app.draft.after.odds(0, "portal_key")
  waits = "{usual_wait(odds.chance)} {unlucky_wait(odds.chance)}"
  expect driver.screen.contains(
    "portal_key {percent(odds.chance)} {quantity(odds.average)} {waits}"
  )

  // The exact share is there too, if there's room.
  driver.session.resize((120, 30))
  driver.press(right)
  expect driver.screen.contains("{weight} [{amount}] {weight}/{Int(weight) + nothing} {share}")
}
