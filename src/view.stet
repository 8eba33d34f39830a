// The whole screen, and the keys that work in every panel.
import extra/term_ui as ui
import extra/tui { Run }
import ./app { App }
import ./field { value_text }
import ./form_view
import ./name_view
import ./odds_view
import ./prompt_view
import ./row_name { Footer, RowName, WholeNames }
import ./styles
import ./wish_view

// On the fullest screen of 24 rows, this leaves each panel room for its selected row.
const notice_rows = 7

pub fn show(edit app: App) {
  prompt_view.ignore_early_keys(edit app)  // This has to come before any other handler.

  // A notice lasts until the next key, apart from those that scroll or close the list.
  ui.intercept_keys(_ => {
    if not app.prompts.has_list() { app.notice = none }
    false
  })

  title_line(app)
  panels(edit app)
  status_line(app)
  key_line(app)
  ui.autofocus("form")

  other_scope = if app.scope is :one_chest { "all chests" } else { "one chest" }
  if ui.is_pressed(:char('c'), help: other_scope) { app.switch_scope() }
  if ui.is_pressed(:char('u'), help: "undo") { app.undo() }
  if ui.is_pressed(:char('s'), help: "save") { _ = app.save() }
  prompt_view.handle_quit_keys(edit app)

  wish_view.show(edit app)
  prompt_view.show(edit app)
}

fn title_line(app: App) {
  ui.row(gap: 2, () => {
    ui.label("Treasure Odds: {app.draft().original.name}", styles.strong, width: :fill)
    if app.is_unsaved() { ui.label("unsaved changes", styles.changed) }
  })

  if not app.draft().lost.is_empty() {
    ui.label(
      "Saving is blocked: no chest gives essential {app.draft().lost.join(", ")}",
      styles.alarm,
    )
  }
}

fn panels(edit app: App) {
  var footer = Footer {}
  with WholeNames = edit footer {
    ui.row(height: :fill, () => {
      chest_list(edit app)
      form_view.show(edit app)
    })

    odds_view.show(edit app)
  }

  footer.show()
}

fn chest_list(edit app: App) {
  ui.panel("Chests", width: :percent(22), () => {
    chests = app.pack().chests
    row = ui.list("chests", chests.size, app.chest_row, at => {
      mark = if app.pack().own.has(chests[at]) { styles.own_mark } else { "" }
      name = app.table_name(chests[at])
      RowName { mark, name }.show("chests", is_selected: at == app.chest_row)
    })

    if row != app.chest_row { app.select_chest(row) }
  })
}

fn status_line(app: App) {
  ui.column(height: :at_most(notice_rows), () => match app.notice {
    some(:news(text)) => ui.text(text, styles.strong)
    some(:problem(text)) => ui.text(text, styles.alarm)
    some(:essentials_lost(items)) => name_view.summary("Not saved: no chest gives essential", items)
    none => ui.label(hint(app), styles.muted)
  })
}

fn hint(app: App) -> Text {
  if ui.has_focus("form") { return field_story(app) }
  "Wait: chests until half of players have one. Unlucky: 9 in 10. ★ essential"
}

fn field_story(app: App) -> Text {
  field = app.field()
  var story = field.label()
  if app.draft().is_changed(field, app.chest_name()) {
    story.add(" was {value_text(field.value_in(app.draft().original.value))}")
  }

  history = app.document.history(field)
  if history.is_empty() { story } else { "{story}: {history.join(", then ")}" }
}

fn key_line(app: App) {
  if app.prompts.has_question() { return ui.label("") }
  if app.form.typed is not none { return ui.label("Enter accepts the value, and Esc cancels.") }
  if app.is_typing_filter {
    return ui.label("Enter keeps the filter, and Esc clears it.")
  }

  ui.row(gap: 2, () => {
    ui.styled_text(
      [Run { text: "tab", style: styles.strong }, Run { text: " panel", style: styles.muted }],
      wraps: false,
    )
    ui.key_help()
  })
}
