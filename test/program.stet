// Runs the built program, PROGRAM, on a terminal of its own.
import exec
import net
import settings
import tasks
import extra/tui

const patience = 60s

// A script can't import the tests' names for these keys.
pub const down = "\x1b[B"
pub const back_tab = "\x1b[Z"
pub const escape = "\x1b"

// Types the keys, and plays the program's output on `screen` until that shows `text`.
pub fn press(terminal: net.Conn, edit screen: tui.Pane, keys: Str, text: Str) {
  start = Clock.monotonic()
  terminal.add(keys.bytes)
  while not screen.frame(0).text().contains(text) {
    output = tasks.limit_waits(patience, () => terminal.next()) catch _ { none }
    _ = screen.push(output else panic("it didn't show {text}, but {screen.frame(0).text()}"))
  }

  Console.print("{text}: {Clock.monotonic() - start}")
}

// The same, once a prompt has been on the screen for a second.
pub fn answer(terminal: net.Conn, edit screen: tui.Pane, keys: Str, text: Str) {
  _ = tasks.sleep(1s)
  press(terminal, edit screen, keys, text)
}

// Opens the pack in this folder, and quits after `tune`.
pub fn visit<E>(tune: fn(net.Conn, edit tui.Pane) fails E) {
  program = settings.program("PROGRAM") else panic("PROGRAM isn't set")
  options = exec.Start {
    input: :terminal,
    output: :terminal,
    rows: 24,
    columns: 80,
    input_permit: exec.any_input(),
  }

  :started(child) = exec.start("{program} .", options) else panic("it didn't start")
  terminal = Exec.stream(child, :input) else panic("it has no terminal")
  var screen = tui.Pane.new(80, 24, 0)
  press(terminal, edit screen, "", "q quit")
  tune(terminal, edit screen)
  terminal.add("q".bytes)

  // Read to the end, since it can't end while the terminal's buffer is full.
  while tasks.limit_waits(patience, () => terminal.next()) is not none {}
  if not exec.wait_for_end(child) is :exited(0) { panic("it didn't end cleanly") }
}
