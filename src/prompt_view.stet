// The prompts, and the keys that bring up the one about quitting.
import extra/term_ui as ui
import ./app { App }
import ./left_out_view
import ./pause

pub fn show(edit app: App) {
  for prompt in copy app.prompts.stack {
    match prompt {
      :left_out => left_out_view.show(edit app)
      :replace_override(theirs) => replace_dialog(edit app, theirs)
      :quit_unsaved => quit_dialog(edit app)
    }
  }
}

pub fn ignore_early_keys(edit app: App) {
  if not app.prompts.takes_keys() and ui.every("pause", pause.beat) { app.prompts.count_beat() }
  ui.intercept_keys(_ => {
    if app.prompts.takes_keys() { return false }
    app.prompts.ignore_key()
    true
  })
}

pub fn handle_quit_keys(edit app: App) {
  if ui.is_pressed(:char('q'), help: "quit") {
    if app.is_unsaved() { app.prompts.open(:quit_unsaved) } else { ui.quit() }
  }

  // Ctrl-C asks too, even over another dialog. A second one quits.
  ui.intercept_keys(event => {
    should_ask = event is :key(:char('c'), :ctrl)
      and app.is_unsaved()
      and not app.prompts.stack.has(:quit_unsaved)
    if should_ask { app.prompts.open(:quit_unsaved) }
    should_ask
  })
}

fn quit_dialog(edit app: App) {
  ui.dialog("quit", "Unsaved changes", width: :fixed(54), gap: 1, () => {
    ui.text("Save your changes before you quit?")
    if ui.is_pressed(:char('s'), help: "save and quit") and app.save() { ui.quit() }
    if ui.is_pressed(:char('d'), help: "discard them") { ui.quit() }
    if ui.is_pressed(:escape, help: "go back") { app.prompts.close_question() }
    ui.key_help()
  })
}

fn replace_dialog(edit app: App, theirs: List<u8>?) {
  ui.dialog("replace", "Not saved", gap: 1, () => {
    ui.text("override.json has been changed outside this window.")
    if ui.is_pressed(:char('y'), help: "replace it with mine") { _ = app.save_over(theirs) }
    if ui.is_pressed(:escape, help: "leave it") { app.prompts.close_question() }
    ui.key_help()
  })
}
