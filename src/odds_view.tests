// Filtering the Odds panel.
import io
import ./definition { Name }
import ./driver {
  Driver, back_tab, backspace, click, ctrl_c, down, escape, page_down, paste, right, up,
}
import ./example { example_disk, update_mod }
import ./mods { SetEssential, Setting }
import ./override

with Fs, Disk, FileInfo, FileControl = example_disk()

const next_chest = "\t" + down + back_tab

// The panel has just these rows, each of which is a name and a chance.
fn expect_rows(driver: Driver, rows: [Text], count: Str) {
  lines = driver.screen.cut_text("Unlucky").1 else panic("the panel has no headings")
  shown = lines.lines().filter(line => line.contains("%"))
  expect shown.size == rows.size and driver.screen.contains(count)
  for at, row in rows { expect shown[at].contains(" {row} ") }
}

// The chest has item100 to item199.
fn put_long_chest(chest: Name) {
  entries = List.filled_by(100, at => "\{\"item\": \"item{100 + at}\"}").join(", ")
  io.save(
    "pack/pack.json",
    "\{\"name\": \"Long\", \"chests\": [\"{chest}\"], "
      + "\"tables\": \{\"{chest}\": \{\"entries\": [{entries}]}}}",
  )
}

test "a filter narrows the panel in each chest, and leaves nothing unsaved" {
  var driver = Driver.small_in_odds("/AL\r")
  expect_rows(driver, ["emerald 19.93%", "opal 5.87%", "portal_key 0.90%"], "Filter: AL 3 of 9")
  expect driver.highlighted.contains("emerald")
  driver.press(next_chest)
  expect_rows(driver, ["emerald 11.53%", "opal 3.30%"], "Filter: AL 2 of 7")
  driver.press(next_chest)
  expect_rows(driver, ["emerald 34.40%", "opal 10.80%", "portal_key 0.85%"], "Filter: AL 3 of 8")
  driver.press("q")
  expect driver.session.has_quit()
}

test "the selected item stays selected while it's shown" {
  var driver = Driver.small_in_odds("{down.repeat(4)}/al\r")
  expect driver.highlighted.contains("opal")
  driver.press("/_")
  expect_rows(driver, ["portal_key 0.90%"], "Filter: al_▏ 1 of 9")
  expect driver.highlighted.contains("portal_key")
  driver.press(backspace)
  expect_rows(driver, ["emerald 19.93%", "opal 5.87%", "portal_key 0.90%"], "Filter: al▏ 3 of 9")
  driver.press(each("", "\r") + escape)
  expect driver.app.items.shown.size == 9 and not driver.screen.contains("Filter")
  expect driver.highlighted.contains("portal_key")
}

test "if nothing matches, the panel says so, and the keys for an item do nothing" {
  var driver = Driver.small_in_odds("/e_compass\r")
  expect_rows(driver, [], "Filter: e_compass 0 of 9")
  expect driver.screen.contains("Nothing matches") and driver.screen.contains("Editing: all chests")
  expect driver.app.draft().settings.is_empty() and Fs.files == example_disk().files

  screen = copy driver.screen
  driver.press(each("\r", "5", "e"))
  expect driver.screen == screen and driver.app.draft().settings.is_empty()
  driver.press(next_chest.repeat(2))
  expect_rows(driver, ["tide_compass 15.82%"], "1 of 8")
  expect driver.highlighted.contains("tide_compass")
}

test "e marks the item that's shown, and the filter isn't saved or undone" {
  var driver = Driver.small_in_odds("/ruby\res")
  expect override.parse(io.read("pack/override.json"))
    == [Setting.essential(SetEssential { item: "ruby", to: true })]
  expect driver.screen.contains("★ ruby")
  driver.press("u")
  expect not driver.screen.contains("★ ruby")
  expect_rows(driver, ["ruby 10.38%"], "Filter: ruby 1 of 9")
  expect Driver().app.items.shown.size == 9 and not Driver().screen.contains("Filter")
}

test "the filter and the selected item last when a changed pack is taken up" {
  var driver = Driver.small_in_odds("/al\r{down}")
  update_mod(`{"op": "add_entry", "table": "dungeon", "entry": {"item": "coal", "weight": 5}}`)
  driver.press("s")
  expect_rows(driver, ["coal", "emerald", "opal", "portal_key"], "Filter: al 4 of 10")
  expect driver.screen.contains("the pack has changed") and driver.highlighted.contains("opal")
}

test "every printable character is text while a filter is typed" {
  text = List.filled_by(95, at => "{Char(u8(32 + at))}").join("") + "é宝"
  driver = Driver.small_in_odds("/{text}")
  expect driver.app.items.filter.text == text and not driver.session.has_quit()
  expect driver.app.chance_dialog is none and not driver.app.is_unsaved()
  expect driver.app.scope is :all_chests and Fs.files == example_disk().files
}

test "a paste is text too" {
  expect Driver.small_in_odds("/r{paste("uby\r")}").screen.contains("Filter: ruby▏ 1 of 9")
}

test "Tab, Up, Down and a click in another panel end the typing, and do what they usually do" {
  key = each<Text>("\t", back_tab, up, down, click(5, 4))
  typed = Driver.small_in_odds("{down.repeat(4)}/al{key}c")
  entered = Driver.small_in_odds("{down.repeat(4)}/al\r{key}c")
  expect typed.screen == entered.screen and typed.highlighted == entered.highlighted
  expect typed.screen.contains("Filter: al ") and not typed.highlighted.contains("opal")
}

test "other keys leave the typing to go on" {
  driver = Driver.small_in_odds("/{each<Text>(right, page_down, backspace)}e")
  expect driver.screen.contains("Filter: e▏") and not driver.app.is_unsaved()
}

test "Ctrl-C asks about unsaved changes while a filter is typed, and the answer isn't text" {
  var driver = Driver.small_in_odds("e/al{ctrl_c}")
  expect driver.screen.contains("Save your changes") and not driver.session.has_quit()
  driver.press(escape)
  expect driver.screen.contains("Filter: al 3 of 9") and not driver.app.prompts.has_question()
  driver.press("/{ctrl_c}s")
  expect driver.session.has_quit() and Fs.files.has("pack/override.json")
}

test "an empty filter is no filter" {
  expect Driver.small_in_odds(each<Text>("/\r", "/b{backspace}\r")).screen
    == Driver.small_in_odds("").screen
}

test "the other panels aren't filtered, and their / and Esc leave the filter alone" {
  var driver = Driver.small_in_odds("/al{each<Text>("\t", back_tab)}/{escape}")
  expect driver.screen.cut_text("Odds in").0
    == Driver.small_in_odds("").screen.cut_text("Odds in").0
  expect driver.screen.contains("Filter: al 3 of 9")

  driver = Driver.small_in_odds("/al{back_tab}5{escape}0\r")
  expect_rows(driver, ["emerald 0%", "opal 0%", "portal_key 0%"], "Filter: al 3 of 9")
}

test "an essential item that no chest lists is filtered too, and blocks saving while it's hidden" {
  update_mod(`{"op": "remove_entry", "table": "relics", "entry": "portal_key"}`)
  var driver = Driver.small_in_odds("/ruby\rs")
  expect driver.screen.contains("Not saved: no chest gives essential portal_key.")
  expect_rows(driver, ["ruby"], "1 of 9")
  driver.press("{escape}/key\res")
  expect driver.screen.contains("Saved override.json")
}

test "the selected item stays in sight as a long list narrows and widens" {
  put_long_chest("chest")
  var driver = Driver.small_in_odds("{down.repeat(93)}/")
  for keys in ["", "9", "3", backspace, escape] {
    driver.press(keys)
    expect driver.highlighted.contains("item193")
  }

  driver.press("/0")
  expect driver.highlighted.contains("item100")
}

test "matches that fit the panel are all shown, however far it was scrolled" {
  driver = Driver.small_in_odds("{down.repeat(8)}{up}/ad")
  expect_rows(driver, ["bread", "saddle"], "2 of 9")
  expect driver.highlighted.contains("saddle")
}

test "the hint for / fits 80 by 24 with the others, whatever the chest's name" {
  put_long_chest(each<Name>("chest", "a_long_name".repeat(9)))
  screen = Driver.small_in_odds(each("c", "c/1\r", "c/z\r")).screen
  expect screen.contains("/ filter") and screen.contains("esc clear") == screen.contains("Filter:")
  expect screen.contains("Unlucky: 9 in 10. ★ essential")
  expect screen.contains(
    "tab panel enter set a chance e essential c all chests u undo s save q quit"
  )
}

test "a long filter shows its end and the count" {
  screen = Driver.small_in_odds("/{each("x", "宝").repeat(100)}end").screen
  expect screen.contains("Filter: …") and screen.contains("end▏ 0 of 9")
  expect screen.contains("Enter keeps the filter, and Esc clears it.")
}
