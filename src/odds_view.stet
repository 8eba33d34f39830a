// The panel with each item's odds in the selected chest.
import extra/term_ui as ui
import extra/tui { Event }
import ./app { App }
import ./comparison { trend }
import ./definition { Name }
import ./figures { percent, quantity, unlucky_wait, usual_wait }
import ./filter { Filter }
import ./filter_view
import ./fitting
import ./name_view
import ./row_name { RowName }
import ./styles

table Column | title: Str | width: ui.Length | align: ui.Align {
  item       | "Item"     | :fill            | :left
  chance     | "Chance"   | :fixed(10)       | :right
  was        | "Was"      | :fixed(10)       | :right
  average    | "Average"  | :fit             | :right
  wait       | "Wait"     | :fit             | :right
  unlucky    | "Unlucky"  | :fit             | :right
}

// It isn't the form's "_", since many names have that in them.
const cursor = "▏"

pub fn show(edit app: App) {
  // A click can take the focus away in the middle of typing.
  if not ui.has_focus("odds") { app.is_typing_filter = false }

  // It's called on every pass. If it went away as Ctrl-C ended the typing, the handler that asks
  // about unsaved changes would miss that key.
  ui.intercept_keys(event => app.is_typing_filter and continue_typing(edit app, event))

  ui.with_size((columns, _) => ui.panel(title(app, columns), height: :fill, () => {
    if app.is_typing_filter or not app.items.filter.is_empty() { filter_lines(app) }
    item_table(edit app)
    handle_keys(edit app)
  }))
}

// The filter's keys are named here, since the other keys' line is full at 80 columns.
fn title(app: App, columns: Size) -> Text {
  keys = if app.is_typing_filter or not ui.has_focus("odds") {
    ""
  } else if app.items.filter.is_empty() {
    " ─ / filter"
  } else {
    " ─ / filter  esc clear"
  }

  fitting.between("Odds in one ", app.chest_name(), " chest{keys}", name_view.title_room(columns))
}

fn filter_lines(app: App) {
  text = app.items.filter.text + if app.is_typing_filter { cursor } else { "" }
  filter_view.show(text, "{app.items.shown.size} of {app.items.all.value.size}")
  if app.items.shown.is_empty() { ui.label("Nothing matches in this chest.", styles.changed) }
}

fn item_table(edit app: App) {
  headings = Column.all.map(column => ui.TableColumn {
    title: column.title,
    width: column.width,
    align: column.align,
  })

  selected = ui.table_list(
    "odds",
    headings,
    app.items.shown.size,
    app.items.row,
    (row, column) => cell(app, row, Column.all[column]),
  )
  app.select_item_row(selected)
}

fn handle_keys(edit app: App) {
  if ui.is_pressed(:enter, help: "set a chance") { app.start_wish("") }
  if ui.is_pressed(:char('e'), help: "essential") { app.toggle_essential() }
  if ui.is_pressed(:char('/')) { app.is_typing_filter = true }
  if ui.is_pressed(:escape) { app.set_filter(Filter {}) }
  for digit in "0123456789.".chars {
    if ui.is_pressed(:char(digit)) { app.start_wish("{digit}") }
  }
}

// Returns false for a key that should go on to have its usual effect.
fn continue_typing(edit app: App, event: Event) -> Bool {
  match event {
    :key(:char(char), :plain) => app.set_filter(app.items.filter.followed_by("{char}"))
    :paste(text) => app.set_filter(app.items.filter.followed_by(text.trim()))
    :key(:backspace, _) => app.set_filter(app.items.filter.without_last())
    :key(:enter, _) => app.is_typing_filter = false
    :key(:escape | :tab | :up | :down, _) | :key(:char('c'), :ctrl) => {
      app.is_typing_filter = false
      return false
    }
    else => return false
  }

  true
}

fn cell(app: App, row: Size, column: Column) {
  item = app.items.shown[row]
  was = app.draft().before.odds(app.chest(), item)
  now = app.draft().after.odds(app.chest(), item)
  moved = trend(was, now)
  style = moved.map(way => styles.of_trend(way)) else styles.plain
  is_chance_moved = moved is some(:rarer | :likelier)

  match column {
    :item => item_name(app, item).show("odds", is_selected: row == app.items.row)
    :chance =>
      ui.label(percent(now.chance), if is_chance_moved { style } else { styles.plain }, :right)
    :was => ui.label(if is_chance_moved { percent(was.chance) } else { "" }, styles.muted, :right)
    :average => ui.label(quantity(now.average), style, :right)
    :wait => ui.label(usual_wait(now.chance), align: :right)
    :unlucky => ui.label(unlucky_wait(now.chance), align: :right)
  }
}

fn item_name(app: App, item: Name) -> RowName {
  RowName {
    mark: if app.pack().essential.has(item) { "★ " } else { "  " },
    name: item,
    style: if app.draft().lost.has(item) { styles.alarm } else { styles.plain },
  }
}
