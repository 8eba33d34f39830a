// Changes a pack's files while the built program is working out what to save. The pack's 500 chests
// all call one table of 400 items, so that takes several seconds.
import io
import net
import tasks
import extra/tui
import ./program { answer, down, escape, press, visit }

const no_changes = `{"changes": []}`
const old_comparison = "The last save's comparison"
const to_item0 = down.repeat(4)

// The argument is the inside of the JSON field.
fn wide_pack(essential: Str) -> Text {
  items = List.filled_by(400, at => "\{\"item\": \"item{at}\", \"weight\": {1 + at % 7}}")
  chests = List.filled_by(500, at => "\"c{at}\"")
  call = `"rolls": "2-5", "entries": [{"table": "base", "weight": 10}]`
  tables = List.filled_by(500, at => "{chests[at]}: \{{call}, \"nothing\": {at + 1}}")
  "\{\"name\": \"Wide\", \"chests\": [{chests.join(", ")}], \"essential\": [{essential}], "
    + "\"tables\": \{\"base\": \{\"entries\": [{items.join(", ")}]}, {tables.join(", ")}}}"
}

fn is_locked() -> Bool {
  _lock = io.lock("./", wait: 0s) catch io.Error { reason: :busy, .. } { return true }
  false
}

// Returns once the save has taken the lock, and has had time for the checks that follow that.
fn start_save(terminal: net.Conn) {
  terminal.add("s".bytes)
  for _ in 0..6000 {
    if is_locked() {
      _ = tasks.sleep(300ms)
      return
    }

    _ = tasks.sleep(10ms)
  }

  panic("the save didn't start")
}

fn expect_unsaved(override: Str) {
  if io.read_text("override.json") != override { panic("the override was replaced") }
  if io.read_text("comparison.txt") != old_comparison { panic("the comparison was replaced") }
}

fn change_override(terminal: net.Conn, edit screen: tui.Pane) {
  theirs =
    `{"changes": [{"op": "set", "field": "weight", "table": "base", "entry": "item5", "to": 77}]}`
  press(terminal, edit screen, "{to_item0}9\r", "[9]")
  start_save(terminal)
  io.save("override.json", theirs, durable: false)

  // This y comes before the question.
  press(terminal, edit screen, "y", "has been changed outside")
  answer(terminal, edit screen, escape, "q quit")
  press(terminal, edit screen, "", "unsaved changes")
  expect_unsaved(theirs)
  press(terminal, edit screen, "r", "[1]")
}

fn change_pack(terminal: net.Conn, edit screen: tui.Pane) {
  press(terminal, edit screen, "{to_item0}0\r", "[0]")
  start_save(terminal)
  io.save("pack.json", wide_pack(`"item0"`), durable: false)

  press(terminal, edit screen, "", "Not saved: the pack has changed.")
  press(terminal, edit screen, "s", "Not saved: no chest gives essential item0.")
  expect_unsaved(no_changes)
  press(terminal, edit screen, "r", "[1]")
}

fn put_files() {
  io.save("pack.json", wide_pack(""))
  io.save("override.json", no_changes)
  io.save("comparison.txt", old_comparison)
}

fn main() {
  put_files()
  visit(change_override)
  put_files()
  visit(change_pack)
}
