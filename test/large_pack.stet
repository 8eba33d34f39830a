// Tunes a very large pack in the built program. The pack has 1,011 tables in four levels, and each
// of its 500 chests can give about 700 items.
import io
import net
import tasks
import extra/tui
import ./program { answer, back_tab, down, escape, press, visit }

fn table_json(name: Str, rolls: Str, calls: [Text]) -> Text {
  var entries = calls.map(called => "\{\"table\": \"{called}\", \"weight\": 7}")
  for at in 1..=40 {
    entries.push("\{\"item\": \"{name}_item{at}\", \"weight\": {at}, \"count\": \"1-3\"}")
  }

  "\"{name}\": \{\"rolls\": \"{rolls}\", \"nothing\": 3, \"entries\": [{entries.join(", ")}]}"
}

// Every chest reaches the table "base", so a change there moves the odds of them all.
fn large_pack() -> Text {
  var tables: List<Text> = [table_json("base", "1-2", [])], chests = List<Text>()
  for at in 0..10 { tables.push(table_json("common{at}", "1-3", ["base"])) }
  for at in 0..500 {
    tables.push(table_json("theme{at}", "1-4", ["common{at % 10}"]))
    tables.push(
      table_json("chest{at}", "3-12", List.filled_by(8, step => "theme{(at + step) % 500}"))
    )
    chests.push("\"chest{at}\"")
  }

  "\{\"name\": \"Large\", \"chests\": [{chests.join(", ")}], \"essential\": [\"base_item1\"], "
    + "\"tables\": \{{tables.join(", ")}}}"
}

// Each chest gives the second item of "base" a weight of its own.
fn own_values() -> Text {
  set = `{"op": "set", "field": "weight", "table": "base", "entry": "base_item2", `
  changes = List.filled_by(500, at => set + "\"to\": {100 + at}, \"chest\": \"chest{at}\"}")
  "\{\"changes\": [{changes.join(", ")}]}"
}

fn tune_all_chests(terminal: net.Conn, edit screen: tui.Pane) {
  press(terminal, edit screen, "", "[3-12]")
  press(terminal, edit screen, "0-4294967295\r", "[0-4294967295]")
  press(terminal, edit screen, "u", "[3-12]")
  press(terminal, edit screen, "\t0.01", "which gives 0.010%")

  // The same chance is typed again with a filter, which stays from here on.
  press(terminal, edit screen, escape, "/ filter")
  press(terminal, edit screen, "/ITEM1\r", "Filter: ITEM1  198 of 720")
  press(terminal, edit screen, "0.01", "5499 of 19999, then 14500 rarer")
  press(terminal, edit screen, "\r", "is now")
  press(terminal, edit screen, "s", "Saved")

  // An update renames an item that has a setting, and the next save takes up the whole pack again.
  press(terminal, edit screen, back_tab + down.repeat(9) + "77\r", "[77]")
  io.save("pack.json", large_pack().replace("chest0_item1\"", "renamed\""))
  terminal.add("s".bytes)
  _ = tasks.sleep(200ms)  // These keys come before there's a list for them to close.
  press(terminal, edit screen, "\r{escape}", "Weight of chest0_item1 in chest0: 77")
  answer(terminal, edit screen, "qs", "check the settings that are left out")
  press(terminal, edit screen, "\r", "Odds in one chest0 chest")
  press(terminal, edit screen, "", "197 of 720")
  press(terminal, edit screen, "s", "Saved")
}

fn tune_with_own_values(terminal: net.Conn, edit screen: tui.Pane) {
  press(terminal, edit screen, "", "[3-12]")
  press(terminal, edit screen, "c4\r", "[*4]")
  press(terminal, edit screen, "u", "[3-12]")
  press(terminal, edit screen, "\t0.005", "which gives 0.0050%")
  press(terminal, edit screen, "c", "Editing: all chests")
  press(terminal, edit screen, "\r", "is now")
  press(terminal, edit screen, "s", "Saved")

  // After this update, one chest no longer calls any table.
  calls = List.filled_by(8, step => "theme{(499 + step) % 500}")
  update =
    large_pack().replace(table_json("chest499", "3-12", calls), table_json("chest499", "1", []))
  io.save("pack.json", update)
  press(terminal, edit screen, "s", "chest499 doesn't reach base")
  answer(terminal, edit screen, "\r", "Odds in one chest0 chest")
  press(terminal, edit screen, "s", "Saved")
}

fn main() {
  io.save("pack.json", large_pack())
  visit(tune_all_chests)
  if not io.read_text("override.json").contains("base_item1") { panic("the weight wasn't saved") }
  if io.read_text("comparison.txt").count("rarer") != 500 * 39 { panic("the comparison is wrong") }

  io.save("pack.json", large_pack())
  io.save("override.json", own_values())
  visit(tune_with_own_values)
  if io.read_text("override.json").count(`"chest"`) != 499 { panic("an own value wasn't saved") }
  if io.read_text("comparison.txt").count("rarer") != 499 * 38 { panic("the comparison is wrong") }
}
