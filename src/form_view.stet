// The panel with the fields of the selected chest's tables.
import unicode
import extra/term_ui as ui
import extra/tui { Event }
import ./app { App }
import ./field { value_text }
import ./figures { percent }
import ./form { Row, Side }
import ./fraction { Fraction }
import ./name_view
import ./pack { Pack, Table }
import ./roll { Roll }
import ./row_name { RowName }
import ./styles

table Column | title: Str       | align: ui.Align {
  name       | "Table or entry" | :left
  weight     | "Weight "        | :right
  amount     | " Amount "       | :right
  share      | "One roll"       | :right
  percent    | "       "        | :right
}

// The exact shares are left out unless the names get this many cells.
const name_room = 16

// A field has a bracket or a space on each side of its value.
const brackets = 2

// The longest texts that these columns need room for.
const widest_percent = "<0.000001%".size
const widest_field = "[4294967294-4294967295_]".size

pub fn show(edit app: App) {
  // A click can take the focus away in the middle of typing.
  if not ui.has_focus("form") { app.form.typed = none }
  if app.form.typed is not none { ui.intercept_keys(event => continue_typing(edit app, event)) }

  ui.with_size((columns, _) => ui.panel(title(app, columns), height: :fill, () => {
    ui.with_size((room, _) => field_table(edit app, room))
    if app.has_own_values() { own_value_line(app) }
    handle_keys(edit app)
  }))
}

fn title(app: App, columns: Size) -> Text {
  start = "Tables ─ "
  room = name_view.title_room(columns) - unicode.display_width(start)
  start + name_view.scope_text(app.edited_chest(), room)
}

fn field_table(edit app: App, room: Size) {
  columns = layout(app, room)
  headings = columns.map(((column, width)) => ui.TableColumn {
    title: column.title,
    width,
    align: column.align,
  })

  selected = ui.table_list(
    "form",
    headings,
    app.form.rows.size,
    app.form.row,
    (row, at) => cell(app, row, columns[at].0),
  )
  if selected != app.form.row { app.form.select_row(selected) }
}

// It isn't in the status line, where a notice or a long name would hide it.
fn own_value_line(app: App) {
  field = app.field()
  if not app.is_own(field) {
    return ui.label("{styles.own_mark} marks this chest's own values.", styles.muted)
  }

  shared = value_text(app.draft().value(field))
  ui.label("{styles.own_mark} Own value. The shared one is {shared}.", styles.changed)
}

// The columns that fit in `room`. They're measured here, since one that's `:fit` never shrinks.
fn layout(app: App, room: Size) -> List<(Column, ui.Length)> {
  var weight = Column.weight.title.size, amount = Column.amount.title.size
  var share = Column.share.title.size
  for id in app.pack().tables_under(app.chest()) {
    table = app.pack().table(app.chest(), id)
    roll = Roll(table)
    heaviest = max(roll.shares.max() else 0, roll.nothing)
    weight = max(weight, "{heaviest}".size + brackets)
    share = max(share, "{heaviest}/{roll.out_of}".size)
    amount = max(amount, "{table.rolls}".size + brackets)
    for entry in table.entries {
      if entry.prize is :item(_, count) { amount = max(amount, "{count}".size + brackets) }
    }
  }

  if app.has_own_values() {
    weight += styles.own_mark.size
    amount += styles.own_mark.size
  }

  if app.form.typed is some(typed) {
    edit width = if app.field() is :rolls(_) | :count(_, _) { amount } else { weight }
    width = max(width, min(typing_text(typed).size, widest_field))
  }

  var columns: List<(Column, ui.Length)> = [
    (:name, :fill),
    (:weight, :fixed(weight)),
    (:amount, :fixed(amount)),
  ]

  // Each column is followed by a space or the scroll bar.
  if name_room + weight + amount + share + widest_percent + Column.all.size <= room {
    columns.push((:share, :fixed(share)))
  }

  columns + [(:percent, :fit)]
}

fn handle_keys(edit app: App) {
  if ui.is_pressed(:left) { app.form.side = :weight }
  if ui.is_pressed(:right) { app.form.side = :amount }
  if ui.is_pressed(:enter, help: "edit") {
    app.form.typed = value_text(app.draft().value(app.field(), app.chest_name()))
  }

  if ui.is_pressed(:char('r'), help: "reset") { app.reset_field() }
  for digit in "0123456789".chars {
    if ui.is_pressed(:char(digit)) { app.form.typed = "{digit}" }
  }
}

// Returns false for a key that should go on to have its usual effect.
fn continue_typing(edit app: App, event: Event) -> Bool {
  edit typed = app.form.typed else return false
  match event {
    :key(:char(char), :plain) => typed.push_char(char)
    :paste(text) => typed.add(text.trim())
    :key(:backspace, _) => _ = typed.pop()
    :key(:escape, _) | :key(:char('c'), :ctrl) => app.form.typed = none
    :key(:enter, _) => _ = app.accept_typed()
    :key(_, _) => return not app.accept_typed()
    else => return false
  }

  true
}

fn cell(app: App, at: Size, column: Column) {
  row = app.form.rows[at]
  table = app.pack().table(app.chest(), row.table)
  match column {
    :name => name_of(app.pack(), row).show("form", is_selected: at == app.form.row)
    :weight => if row.part is :heading {
      ui.label("rolls ", styles.muted, :right)
    } else {
      field_label(app, at, :weight)
    }
    :amount => field_label(app, at, :amount)
    :share => ui.label(
      share_of(table, row).map(((share, out_of)) => "{share}/{out_of}") else "",
      styles.muted,
      :right,
    )
    :percent => ui.label(
      share_of(table, row).map(((share, out_of)) => percent(Fraction(share, out_of))) else "",
      align: :right,
    )
  }
}

fn name_of(pack: Pack, row: Row) -> RowName {
  table = pack.tables[row.table]
  entry = match row.part {
    :heading => return RowName { mark: "", name: table.name, style: styles.heading }
    :entry(at) => table.entries[at]
    :nothing => return RowName { mark: "  ", name: "nothing", style: styles.muted }
  }

  (mark, target): (Str, Str) = match entry.prize {
    :item(item, _) => ("  ", item)
    :call(called) => ("→ ", pack.tables[called].name)
  }

  RowName { mark, name: entry.name, target: if entry.name == target { none } else { target } }
}

fn field_label(app: App, at: Size, side: Side) {
  field = app.form.rows[at].field(app.pack(), side) else return ui.label("")
  is_own = app.is_own(field)
  mark = if is_own { styles.own_mark } else { "" }
  value = mark + value_text(app.draft().value(field, app.chest_name()))
  text = if at != app.form.row or field != app.field() {
    " {value} "
  } else if app.form.typed is some(typed) {
    typing_text(typed)
  } else {
    "[{value}]"
  }

  is_changed = is_own or app.draft().is_changed(field, app.chest_name())
  ui.label(text, if is_changed { styles.changed } else { styles.plain }, :right)
}

fn typing_text(typed: Str) -> Text { "[{typed}_]" }

// The chance that one roll picks this row, as a numerator and a denominator.
fn share_of(table: Table, row: Row) -> (Int, Int)? {
  roll = Roll(table)
  match row.part {
    :heading => none
    :entry(at) => (Int(roll.shares[at]), roll.out_of)
    :nothing => (Int(roll.nothing), roll.out_of)
  }
}
