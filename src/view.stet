// The whole screen, and the keys that work in every panel.
import extra/term_ui as ui
import ./app { App }
import ./field { value_text }
import ./form_view
import ./odds_view
import ./styles

pub fn show(edit app: App) {
  // A notice lasts until the next key.
  ui.intercept_keys(_ => {
    app.notice = none
    false
  })

  ui.label("Treasure Odds: {app.draft.original.name}", styles.strong)
  ui.row(height: :fill, () => {
    chest_list(edit app)
    form_view.show(edit app)
  })

  odds_view.show(edit app)
  status_line(app)
  key_line(app)
  ui.autofocus("form")

  if ui.is_pressed(:char('u'), help: "undo") { app.undo() }
  if ui.is_pressed(:char('q'), help: "quit") { ui.quit() }
}

fn chest_list(edit app: App) {
  ui.panel("Chests", width: :percent(22), () => {
    chests = app.draft.after.pack.chests
    row = ui.list("chests", chests.size, app.chest_row, at => ui.label(app.table_name(chests[at])))
    if row != app.chest_row { app.select_chest(row) }
  })
}

fn status_line(app: App) {
  match app.notice {
    some(:news(text)) => ui.text(text, styles.strong)
    some(:problem(text)) => ui.text(text, styles.alarm)
    none => ui.label(hint(app), styles.muted)
  }
}

fn hint(app: App) -> Text {
  if ui.has_focus("form") { return field_story(app) }
  "Wait: chests until half of players have one. Unlucky: 9 in 10. ★ essential"
}

fn field_story(app: App) -> Text {
  field = app.field()
  var story = field.label()
  if app.draft.is_changed(field) {
    story.add(" was {value_text(field.value_in(app.draft.original.value))}")
  }

  history = app.field_history()
  if history.is_empty() { story } else { "{story}: {history.join(", then ")}" }
}

fn key_line(app: App) {
  if app.typed is none {
    ui.key_help()
  } else {
    ui.label("Enter accepts the value, and Esc cancels.")
  }
}
