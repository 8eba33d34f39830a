// Runs the view with no terminal, on the pack in the fake disk's folder "pack".
import extra/term_ui as ui
import ./app { App }
import ./definition { Name }
import ./field { Field }
import ./figures { percent }
import ./folder
import ./view

pub const up = "\x1b[A"
pub const down = "\x1b[B"
pub const left = "\x1b[D"
pub const right = "\x1b[C"
pub const back_tab = "\x1b[Z"
pub const page_up = "\x1b[5~"
pub const page_down = "\x1b[6~"
pub const backspace = "\x7f"
pub const escape = "\x1b"
pub const ctrl_c = "\x03"

pub fn paste(text: Str) -> Text { "\x1b[200~{text}\x1b[201~" }

// The top left cell is in column 1 and row 1.
pub fn click(column: Int, row: Int) -> Text { "\x1b[<0;{column};{row}M" }

pub type Driver {
  pub app: App,
  pub session: ui.Session,
  pub screen: Text = "",
  pub highlighted: Text = "",  // the selected row of the panel that has the focus
}

// Starts on a screen of 80 by 30.
pub fn Driver.new(keys: Str = "") -> Driver {
  var driver = Driver { app: App(folder.open("pack")), session: ui.Session.new((80, 30)) }
  driver.press(keys)
  driver
}

// Starts on a screen of 80 by 24.
pub fn Driver.small(keys: Str = "") -> Driver {
  var driver = Driver()
  driver.session.resize((80, 24))
  driver.press(keys)
  driver
}

// The same, in the Odds panel.
pub fn Driver.small_in_odds(keys: Str) -> Driver { Driver.small("\t{keys}") }

pub fn Driver.press(edit self, keys: Str) {
  @session.send_keys(keys, uses_alt: false)
  frame = @session.render((edit provider) => with ui.View = edit provider { view.show(edit @app) })
  @screen = frame.text().lines().map(line => line.words().list().join(" ")).join("\n")
  @highlighted = ui.highlighted_text(frame)
}

// Lets time pass, and draws a frame whenever a timer is due.
pub fn Driver.wait(edit self, time: Duration) {
  var remaining = time
  while remaining > 0s {
    step = min(@session.next_timeout() else remaining, remaining)
    @session.advance(step)
    @press("")
    remaining -= step
  }
}

// Presses keys once a prompt has been on the screen for half a second.
pub fn Driver.answer(edit self, keys: Str) {
  @wait(500ms)
  @press(keys)
}

// Selects a chest, and in it the field, as the arrows would.
pub fn Driver.select(edit self, chest: Name, field: Field) {
  pack = copy @app.pack()
  @app.select_chest(
    pack.chests.find_where(id => pack.tables[id].name == chest) else panic("{chest} isn't a chest")
  )
  @app.form.side = if field is :rolls(_) | :count(_, _) { :amount } else { :weight }
  row = @app.form.rows.find_where(row => row.field(pack, @app.form.side) == field)
  @app.form.select_row(row else panic("{chest} has no such field"))
  @press("")
}

// The screen as one line, without the sides of a dialog.
pub fn Driver.words(self) -> Text {
  @screen.replace("│", "").replace("┃", "").words().list().join(" ")
}

// The item's chance in each chest.
pub fn Driver.chances(self, item: Name) -> List<Text> {
  forecast = @app.draft().after
  forecast.pack.chests.map(chest => percent(forecast.odds(chest, item).chance))
}

// Presses the key until the chance dialog's list stops, by when each line has to have been whole on
// the screen.
pub fn Driver.expect_to_read_effects(edit self, key: Str) {
  proposal = @app.chance_dialog?.proposal else panic("no chance has been typed")
  var unread = proposal.side_effects.map(shift => {
    figures = "{percent(shift.before.chance)} → {percent(shift.after.chance)}"
    "{shift.trend.name} {figures} {shift.item} in {@app.table_name(shift.chest)} "
  })

  expect not unread.is_empty()
  var words = ""
  while @words() != words {
    words = @words()
    unread.retain(line => not words.contains(line))
    @press(key)
  }

  expect unread == []
}

// The selected row has the mark and the end of each name, and the screen has each name whole.
pub fn Driver.expect_selected(self, mark: Str, names: [Name]) {
  expect @highlighted.trim().starts_with(mark)
  for name in names {
    expect @highlighted.contains(name.last_bytes(4)) and @screen.contains(name)
  }
}
