// The whole screen, and the keys that work in every panel.
import extra/term_ui as ui
import ./app { App }
import ./odds_view
import ./styles

pub fn show(edit app: App) {
  ui.label("Treasure Odds: {app.draft.original.name}", styles.strong)
  ui.row(height: :fill, () => { chest_list(edit app) })
  odds_view.show(edit app)
  status_line()
  ui.key_help()

  if ui.is_pressed(:char('q'), help: "quit") { ui.quit() }
}

fn chest_list(edit app: App) {
  ui.panel("Chests", width: :percent(22), () => {
    chests = app.draft.after.pack.chests
    row = ui.list("chests", chests.size, app.chest_row, at => ui.label(app.table_name(chests[at])))
    if row != app.chest_row { app.select_chest(row) }
  })
}

fn status_line() {
  ui.label(
    "Wait: chests until half of players have one. Unlucky: 9 in 10. ★ essential",
    styles.muted,
  )
}
