// These tests run the real main on a fake terminal. Time is simulated, so waiting takes no time.
import file_details
import sockets { FakeSignals }
import system { FakeEnv, FakeLog, FakeStdin, FakeStdout }
import tasks
import unix { FakeTerminal }
import extra/tui
import ./driver { ctrl_c, escape }
import ./example { example_disk, update_mod }

with Env = FakeEnv { vars: Map(), arguments: ["pack"] },
  Fs, Disk, FileInfo, FileControl = example_disk(),
  Log = FakeLog.new(),
  Signals = FakeSignals.new(),
  Stdin = FakeStdin { input: [], stays_open: true },
  Stdout, Console = FakeStdout.new(),
  Terminal = FakeTerminal.new()

test "q quits, and the terminal is put back" {
  // If the q were lost, the program would rightly keep running.
  run_as_written()
  Stdin.after(2s, "q")
  expect main() == 0 and Terminal.mode is :normal
  expect Stdout.out.contains("Hollow Peaks")
}

test "a typed value is saved in the pack's folder" {
  run_as_written()
  Stdin.after(1s, "3-5\rsq")
  expect main() == 0
  expect io.read_text("pack/override.json").contains(`"to": "3-5"`)
  expect io.read_text("pack/comparison.txt").contains("Rolls of dungeon  2-4  3-5")
}

// Opens the pack by this path, presses the keys and quits. Returns the files that this leaves, and
// puts the disk back as it was.
fn files_after(path: Str, keys: Str) -> Map<Text, List<u8>> {
  files = copy Fs.files
  Env.arguments = [path]
  Stdout.out = []
  for at, key in "{keys}qd".bytes { Stdin.after(1s + 100ms * at, [key]) }
  expect main() == 0
  Stdin.scheduled = []
  replace(edit Fs.files, files)
}

test "a pack whose path ends in /. is saved as it is by its plain path" {
  run_as_written()
  keys = each("5\rs", "5\rqs")
  plain = files_after("pack", keys)
  expect plain.has("pack/override.json") and plain.has("pack/comparison.txt")
  expect files_after(each("pack/.", "pack/./."), keys) == plain
  expect Stdout.out.contains("47.23%") and Stdout.out.contains("Saved") == (keys == "5\rs")
}

// Each of these leads from the pack's folder back to it.
table Detour  | text: Str {
  slash       | "/"
  dot         | "/."
  down_and_up | "/mods/.."
  up_and_down | "/../pack"
  link        | "/../link"
}

test "any path to the folder saves as its plain path does, even through a linked override" {
  run_as_written()
  file_details.make_symlink("pack", "link")
  if each(false, true) {
    io.save("pack/mine.json", `{"changes": []}`)
    file_details.make_symlink("mine.json", "pack/override.json")
  }

  path = "{each("pack", "./pack", "/here/pack")}{each(Detour.all).text}{each(Detour.all).text}"
  plain = files_after("pack", "5\rs")
  expect files_after(path, "5\rs") == plain and Stdout.out.contains("Saved")
}

test "Ctrl-C isn't a success" {
  run_as_written()
  Stdin.after(1s, ctrl_c)
  expect main() == 130
}

test "the terminal is put back after SIGTERM" {
  run_as_written()  // If the signal were lost, the program would rightly keep running.
  Signals.after(1s, :term)
  _ = main()
  expect Terminal.mode is :normal and Signals.exit_signal == :term
}

test "it says so if there's no terminal" {
  Terminal.attached = false
  expect main() == 1 and Log.lines.any(line => line.contains("can't use the terminal"))
}

test "a pack whose table calls itself is refused before the screen opens" {
  run_as_written()
  io.save(
    "pack/pack.json",
    `{"name": "Loop", "chests": ["a"], "tables": {"a": {"entries": [{"table": "a"}]}}}`,
  )
  expect main() == 1 and Stdout.out.is_empty()
  expect Log.lines == ["treasure-odds: table a calls itself: a -> a"]
}

fn screen_text() -> Text {
  var screen = tui.Pane.new(80, 24, 0)
  _ = screen.push(Stdout.out)
  screen.frame(0).text()
}

// What a save brings up when a file has changed, and the keys that then complete it.
table Changed | prompt: Str                      | answer: Str {
  mod         | "Weight of saddle in dungeon: 9" | "\rs"
  override    | "has been changed outside"       | "y"
}

fn change_file(changed: Changed) {
  match changed {
    :mod => update_mod(`{"op": "remove_entry", "table": "dungeon", "entry": "saddle"}`)
    :override => io.save("pack/override.json", `{"changes": []}`)
  }
}

// The save that the test starts after a second is held up for `delay` by another's lock, and then
// finds a file changed. Its prompt has to stay until it's answered, half a second later.
fn expect_prompt_to_wait(changed: Changed, delay: Duration) {
  saddle = `{"op": "set", "field": "weight", "table": "dungeon", "entry": "saddle", "to": 9}`
  io.save("pack/override.json", `{"changes": [` + saddle + "]}")
  Stdin.after(1.6s + delay, changed.answer)
  Stdin.after(3s + delay, "q")
  _ = tasks.all(
    () => main(),
    () => {
      lock = io.lock("pack/")
      _ = tasks.sleep(999ms + delay)
      change_file(changed)
      files = copy Fs.files
      _ = take lock

      _ = tasks.sleep(570ms)  // A save can take 64 ms to find that the lock is free.
      expect screen_text().contains(changed.prompt) and Fs.files == files
      _ = tasks.sleep(1s)
      expect screen_text().contains("Saved override.json")
    },
  )
}

table Key   | bytes: Str {
  enter     | "\r"
  escape    | escape
  yes       | "y"
  save      | "s"
  quit      | "q"
  discard   | "d"
  interrupt | ctrl_c
}

// A save waits five seconds for the lock.
type Milliseconds = Int where 0 <= it < 4900

test "no key that's pressed during a save answers its prompt, however long it takes" (
  changed: Changed,
  delay: Milliseconds,
  keys: [(Key, Milliseconds); 4],
) {
  run_as_written()
  Stdin.after(1s, "s")
  for (key, at) in keys {
    Stdin.after(1s + Duration.from_ms(min(at, delay)), key.bytes)
  }

  expect_prompt_to_wait(changed, Duration.from_ms(delay))
}
