// The panel with each item's odds in the selected chest.
import extra/term_ui as ui
import ./app { App }
import ./comparison { trend }
import ./definition { Name }
import ./figures { percent, quantity, unlucky_wait, usual_wait }
import ./styles

table Column | title: Str | width: ui.Length | align: ui.Align {
  item       | "Item"     | :fill            | :left
  chance     | "Chance"   | :fixed(10)       | :right
  was        | "Was"      | :fixed(10)       | :right
  average    | "Average"  | :fit             | :right
  wait       | "Wait"     | :fit             | :right
  unlucky    | "Unlucky"  | :fit             | :right
}

pub fn show(edit app: App) {
  ui.panel("Odds in one {app.chest_name()} chest", height: :fill, () => {
    headings = Column.all.map(column => ui.TableColumn {
      title: column.title,
      width: column.width,
      align: column.align,
    })

    app.item_row = ui.table_list(
      "odds",
      headings,
      app.items.size,
      app.item_row,
      (row, column) => cell(app, app.items[row], Column.all[column]),
    )
    handle_keys(edit app)
  })
}

fn handle_keys(edit app: App) {
  if ui.is_pressed(:enter, help: "set a chance") { app.start_wish("") }
  if ui.is_pressed(:char('e'), help: "essential") { app.toggle_essential() }
  for digit in "0123456789.".chars {
    if ui.is_pressed(:char(digit)) { app.start_wish("{digit}") }
  }
}

fn cell(app: App, item: Name, column: Column) {
  was = app.draft.before.odds(app.chest(), item)
  now = app.draft.after.odds(app.chest(), item)
  moved = trend(was, now)
  style = moved.map(way => styles.of_trend(way)) else styles.plain
  is_chance_moved = moved is some(:rarer | :likelier)

  match column {
    :item => item_label(app, item)
    :chance =>
      ui.label(percent(now.chance), if is_chance_moved { style } else { styles.plain }, :right)
    :was => ui.label(if is_chance_moved { percent(was.chance) } else { "" }, styles.muted, :right)
    :average => ui.label(quantity(now.average), style, :right)
    :wait => ui.label(usual_wait(now.chance), align: :right)
    :unlucky => ui.label(unlucky_wait(now.chance), align: :right)
  }
}

fn item_label(app: App, item: Name) {
  mark = if app.draft.after.pack.essential.has(item) { "★" } else { " " }
  ui.label("{mark} {item}", if app.draft.lost.has(item) { styles.alarm } else { styles.plain })
}
