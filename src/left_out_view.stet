// The dialog that lists the curator's settings that don't fit the pack.
import extra/term_ui as ui
import ./app { App }
import ./draft { LeftOut }
import ./field { setting_label, value_text }
import ./styles

pub fn show(edit app: App) {
  title = "{app.document.left_out.size.with_noun("setting", "settings")} left out"
  ui.dialog("left_out", title, width: :fill, height: :fill, () => {
    if app.notice is some(:problem(text)) { ui.text(text, styles.alarm) }
    ui.text("The next save drops these, since they don't fit the pack as it is now.")
    ui.separator()
    ui.scroll_list(
      "settings",
      app.document.left_out.size,
      at => setting_rows(app.document.left_out[at]),
    )
    ui.label("Enter or Esc closes this. ↑↓, PgUp and PgDn scroll. q quits.", styles.muted)
    if ui.is_pressed(:enter) or ui.is_pressed(:escape) { app.prompts.close_list() }
    if ui.is_pressed(:char('q')) { app.prompts.open(:quit_unsaved) }
  })
}

// These wrap, since a name can be of any length.
fn setting_rows(left_out: LeftOut) {
  ui.text("{setting_label(left_out.setting)}: {value_text(left_out.setting)}", styles.strong)
  ui.text("  {left_out.reason.message()}")
}
