// These tests run the real main on a fake terminal. Time is simulated, so waiting takes no time.
import sockets { FakeSignals }
import system { FakeEnv, FakeLog, FakeStdin, FakeStdout }
import unix { FakeTerminal }
import ./samples { example_disk }

with Env = FakeEnv { vars: Map(), arguments: ["pack"] },
  Fs, Disk, FileInfo, FileControl = example_disk(),
  Log = FakeLog.new(),
  Signals = FakeSignals.new(),
  Stdin = FakeStdin { input: [], stays_open: true },
  Stdout, Console = FakeStdout.new(),
  Terminal = FakeTerminal.new()

test "q quits, and the terminal is put back" {
  // If the q were lost, the program would rightly keep running.
  run_as_written()
  Stdin.after(2s, "q")
  expect main() == 0 and Terminal.mode is :normal
  expect Stdout.out.contains("Hollow Peaks")
}

test "a typed value is saved in the pack's folder" {
  run_as_written()
  Stdin.after(1s, "3-5\rsq")
  expect main() == 0
  expect io.read_text("pack/override.json").contains(`"to": "3-5"`)
  expect io.read_text("pack/comparison.txt").contains("Rolls of dungeon  2-4  3-5")
}

test "Ctrl-C isn't a success" {
  run_as_written()
  Stdin.after(1s, "\x03")
  expect main() == 130
}

test "the terminal is put back after SIGTERM" {
  run_as_written()  // If the signal were lost, the program would rightly keep running.
  Signals.after(1s, :term)
  _ = main()
  expect Terminal.mode is :normal and Signals.exit_signal == :term
}

test "it says so if there's no terminal" {
  Terminal.attached = false
  expect main() == 1 and Log.lines.any(line => line.contains("can't use the terminal"))
}

test "a pack whose table calls itself is refused before the screen opens" {
  run_as_written()
  io.save(
    "pack/pack.json",
    `{"name": "Loop", "chests": ["a"], "tables": {"a": {"entries": [{"table": "a"}]}}}`,
  )
  expect main() == 1 and Stdout.out.is_empty()
  expect Log.lines == ["treasure-odds: table a calls itself: a -> a"]
}
