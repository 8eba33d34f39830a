// treasure-odds FOLDER
//
// Opens the mod pack in FOLDER, and shows its treasure tables as a form until the user quits.
import cli
import io
import screen_io { ScreenIo }
import system
import terminal
import extra/term_ui as ui
import ./app { App }
import ./draft { overridden }
import ./essentials { keeps_essentials }
import ./folder
import ./pack_paths { folder_path }
import ./saving
import ./view

// An override is written only if it leaves every essential item obtainable.
claim before saving.write_files(_, texts, _) {
  keeps_essentials(overridden(texts.draft.original.value, texts.draft.settings))
}

claim never uses files except [files.read, io.lock, saving.write_files]

// Tunes the treasure tables of the mod pack in FOLDER, which has a pack.json.
data Options { folder: cli.File }

Options is cli.Cli { folder as "FOLDER" }

// How long the program has to finish after a signal such as SIGTERM.
const time_to_stop = 5s

// Takes over the terminal, runs the view until it ends, and then puts the terminal back.
fn run_on_screen(edit app: App) -> ui.Ending {
  (ending, received) = terminal.full_screen(time_to_stop, screen => with ScreenIo = screen.io() {
    ui.run(
      edit app,
      ui.Options { uses_alt: false },
      (edit state, edit provider) => with ui.View = edit provider { view.show(edit state) },
    )
  })

  // If a signal stopped the program, it exits by that signal once main has returned.
  if received is some(signal) { Signals.exit_with_signal(signal) }
  ending
}

fn main() -> u8 {
  options = cli.read<Options>("treasure-odds") catch e { return cli.report(e) }
  opened = folder.open(folder_path(options.folder)) catch e {
    return io.report(1, "treasure-odds: {system.unquoted_line(e.message)}")
  }

  var app = App(opened)
  ending = run_on_screen(edit app) catch e {
    return io.report(1, "treasure-odds: can't use the terminal: {e}")
  }

  match ending {
    :quit => 0
    :interrupted => 130  // as a shell reports Ctrl-C
  }
}
