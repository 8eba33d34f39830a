// Runs the view with no terminal, on the pack in the fake disk's folder "pack".
import extra/term_ui as ui
import ./app { App }
import ./definition { Name }
import ./figures { percent }
import ./folder
import ./view

pub const down = "\x1b[B"
pub const right = "\x1b[C"
pub const back_tab = "\x1b[Z"
pub const page_down = "\x1b[6~"
pub const escape = "\x1b"

pub type Driver { pub app: App, pub session: ui.Session, pub screen: Text = "" }

pub fn Driver.new(keys: Str = "") -> Driver {
  var driver = Driver { app: App(folder.open("pack")), session: ui.Session.new((80, 30)) }
  driver.press(keys)
  driver
}

pub fn Driver.press(edit self, keys: Str) {
  @session.send_keys(keys, uses_alt: false)
  frame = @session.render((edit provider) => with ui.View = edit provider { view.show(edit @app) })
  @screen = frame.text().lines().map(line => line.words().list().join(" ")).join("\n")
}

// The item's chance in each chest.
pub fn Driver.chances(self, item: Name) -> List<Text> {
  forecast = @app.draft.after
  forecast.pack.chests.map(chest => percent(forecast.odds(chest, item).chance))
}
