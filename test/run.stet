// Tunes a very large pack in the built program, PROGRAM, on a terminal of its own. The pack has
// 1,011 tables in four levels, and each of its 500 chests can give about 700 items.
import exec
import io
import net
import settings
import tasks
import extra/tui

const patience = 60s

fn table_json(name: Str, rolls: Str, calls: [Text]) -> Text {
  var entries = calls.map(called => "\{\"table\": \"{called}\", \"weight\": 7}")
  for at in 1..=40 {
    entries.push("\{\"item\": \"{name}_item{at}\", \"weight\": {at}, \"count\": \"1-3\"}")
  }

  "\"{name}\": \{\"rolls\": \"{rolls}\", \"nothing\": 3, \"entries\": [{entries.join(", ")}]}"
}

// Every chest reaches the table "base", so a change there moves the odds of them all.
fn large_pack() -> Text {
  var tables: List<Text> = [table_json("base", "1-2", [])], chests = List<Text>()
  for at in 0..10 { tables.push(table_json("common{at}", "1-3", ["base"])) }
  for at in 0..500 {
    tables.push(table_json("theme{at}", "1-4", ["common{at % 10}"]))
    tables.push(
      table_json("chest{at}", "3-12", List.filled_by(8, step => "theme{(at + step) % 500}"))
    )
    chests.push("\"chest{at}\"")
  }

  "\{\"name\": \"Large\", \"chests\": [{chests.join(", ")}], \"essential\": [\"base_item1\"], "
    + "\"tables\": \{{tables.join(", ")}}}"
}

// Types the keys, and plays the program's output on `screen` until that shows `text`.
fn press(terminal: net.Conn, edit screen: tui.Pane, keys: Str, text: Str) {
  start = Clock.monotonic()
  terminal.add(keys.bytes)
  while not screen.frame(0).text().contains(text) {
    output = tasks.limit_waits(patience, () => terminal.next()) catch _ { none }
    _ = screen.push(output else panic("it didn't show {text}, but {screen.frame(0).text()}"))
  }

  Console.print("{text}: {Clock.monotonic() - start}")
}

fn main() {
  program = settings.program("PROGRAM") else panic("PROGRAM isn't set")
  options = exec.Start {
    input: :terminal,
    output: :terminal,
    rows: 24,
    columns: 80,
    input_permit: exec.any_input(),
  }

  io.save("pack.json", large_pack())
  :started(child) = exec.start("{program} .", options) else panic("it didn't start")
  terminal = Exec.stream(child, :input) else panic("it has no terminal")
  var screen = tui.Pane.new(80, 24, 0)
  press(terminal, edit screen, "", "[3-12]")
  press(terminal, edit screen, "0-4294967295\r", "[0-4294967295]")
  press(terminal, edit screen, "u", "[3-12]")
  press(terminal, edit screen, "\t0.01", "which gives 0.010%")
  press(terminal, edit screen, "\r", "is now")
  press(terminal, edit screen, "s", "Saved")

  // An update renames an item that has a setting, and the next save takes up the whole pack again.
  press(terminal, edit screen, "\x1b[Z" + "\x1b[B".repeat(9) + "77\r", "[77]")
  io.save("pack.json", large_pack().replace("chest0_item1\"", "renamed\""))
  press(terminal, edit screen, "s", "Weight of chest0_item1 in chest0: 77")
  press(terminal, edit screen, "\r", "Odds in one chest0 chest")
  press(terminal, edit screen, "s", "Saved")
  terminal.add("q".bytes)

  // Read to the end, since it can't end while the terminal's buffer is full.
  while tasks.limit_waits(patience, () => terminal.next()) is not none {}
  if not exec.wait_for_end(child) is :exited(0) { panic("it didn't end cleanly") }
  if not io.read_text("override.json").contains("base_item1") { panic("the weight wasn't saved") }
  if io.read_text("comparison.txt").count("rarer") != 500 * 39 { panic("the comparison is wrong") }
}
