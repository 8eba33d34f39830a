import file_details
import io
import ./amount { Amount }
import ./driver { Driver, back_tab, ctrl_c, down, escape, up }
import ./example { example_disk, hard_times, put_pack }
import ./field { Field }
import ./folder
import ./tower { Level, stacked }

with Fs, Disk, FileInfo, FileControl = example_disk()

test "each item has its chance, average and waits in the selected chest" {
  expect Driver().screen.contains("saddle 31.48% 0.36 2 7")
  expect Driver().screen.contains("★ portal_key 0.90% 0.0090 77 256")
  expect Driver(back_tab + down).screen.contains("rail 87.50% 9.00 1 2")
}

test "on the screen, only an impossible find reads 0%, and only a certain one reads 100%" {
  (fields, shown) = each(
    (`"rolls": 0`, "gem 0% 0 never"),
    (`"nothing": 4294967295`, "gem <0.000001% <0.000001 >1 billion"),
    (`"nothing": 1, "rolls": 5000`, "gem >99.99% 2500.00 1"),
    (`"rolls": 5000`, "gem 100% 5000.00 1"),
  )
  Fs.files["pack/pack.json"] = concat([
    `{"name": "Ends", "chests": ["chest"], "essential": ["gem"], "tables": {"chest": {`,
    fields,
    `, "entries": [{"item": "gem"}]}}}`,
  ])
  screen = Driver("s").screen
  expect screen.contains(shown) and screen.contains("Not saved") == shown.contains(" 0%")
}

test "a huge average leaves the names and the waits readable" {
  many = Level { rolls: Amount { least: 4_000_000_000, most: 4_000_000_000 } }
  put_pack(stacked(List.filled(6, many)))
  expect Driver().screen.contains("gem 100% 4.10e57 1 1")
}

test "what's saved is there the next time" {
  var driver = Driver("9\r")
  expect driver.screen.contains("unsaved changes")
  driver.press("s")
  expect driver.screen.contains("Saved override.json") and not driver.screen.contains("unsaved")
  expect Driver().screen.contains("rolls [9]")
}

test "losing an essential item blocks saving, until it's brought back" {
  var driver = Driver(down.repeat(8) + "0\r")
  expect driver.screen.contains("Saving is blocked: no chest gives essential portal_key")
  driver.press(each("s", "qs"))
  expect driver.screen.contains("Not saved") and not driver.session.has_quit()
  expect Fs.files == example_disk().files

  driver.press("2\rs")
  expect Fs.files.has("pack/override.json") and not driver.screen.contains("blocked")
}

test "saving is blocked only when no chest gives an essential item with its own values" {
  key = Field.weight("relics", "portal_key")
  var driver = Driver("c")
  driver.select("dungeon", key)
  driver.press("0\rs")
  expect driver.chances("portal_key") == ["0%", "0%", "0.85%"] and driver.screen.contains("Saved")

  driver.select("shipwreck", key)
  driver.press("0\rs")
  expect driver.screen.contains("Not saved: no chest gives essential portal_key.")

  driver.press("2\rc")
  driver.select("dungeon", key)
  driver.press("0\rs")
  expect driver.chances("portal_key") == ["0%", "0%", "1.53%"] and driver.screen.contains("Saved")
}

test "an essential item that a mod removed can be unmarked" {
  removal = `{"changes": [{"op": "remove_entry", "table": "relics", "entry": "portal_key"}]}`
  Fs.files[hard_times] = copy removal.bytes
  var driver = Driver("\t" + down.repeat(20) + "s")
  expect driver.screen.contains("Not saved") and driver.screen.contains("★ portal_key 0% 0 never")
  driver.press("es")
  expect driver.screen.contains("Saved override.json")
}

test "so can one that only the override marks" {
  mark = `{"changes": [{"op": "set", "field": "essential", "item": "cake", "to": true}]}`
  Fs.files["pack/override.json"] = copy mark.bytes
  var driver = Driver("\t" + down.repeat(20) + "s")
  expect driver.screen.contains("Not saved: no chest gives essential cake.")
  driver.press("es")
  expect driver.screen.contains("Saved override.json")
}

test "quitting asks about unsaved changes" {
  expect Driver("q").session.has_quit()
  expect Driver("9\r{ctrl_c}").screen.contains("Save your changes")
  expect not Driver("9\rq{escape}").session.has_quit()
  expect Driver("9\rqd").session.has_quit() and not Fs.files.has("pack/override.json")
  expect Driver("9\rqs").session.has_quit() and Fs.files.has("pack/override.json")
}

test "a value that's changed and typed back leaves nothing unsaved" {
  var driver = Driver("9\r{down}7\rs")
  driver.press("{up}8\r9\r")
  expect not driver.screen.contains("unsaved")
  driver.press("q")
  expect driver.session.has_quit()
}

type Step = rolls_8 | rolls_9 | weight_8 | reset_weight | mark | undo | save

fn take_step(edit app: App, step: Step) {
  app.form.select_row(if step is :rolls_8 | :rolls_9 { 0 } else { 1 })
  match step {
    :rolls_8 | :rolls_9 | :weight_8 => {
      app.form.typed = if step is :rolls_9 { "9" } else { "8" }
      expect app.accept_typed()
    }
    :reset_weight => app.reset_field()
    :mark => app.toggle_essential()
    :undo => app.undo()
    :save => expect app.save()
  }
}

test "the form is unsaved just when opening the pack again would show other values" {
  run_as_written()
  fields: List<Field> = [:rolls("dungeon"), :weight("dungeon", "supplies"), :essential("bread")]
  var app = App(folder.open("pack"))
  for step in [Step.rolls_8, :weight_8, :save, each(Step.all), each(Step.all), each(Step.all)] {
    take_step(edit app, step)
    on_disk = folder.open("pack").draft
    expect app.is_unsaved() == fields.any(field => app.draft().value(field) != on_disk.value(field))
  }
}

test "Ctrl-C in the chance dialog asks too, and a second one quits" {
  var driver = Driver("9\r\t5{ctrl_c}")
  expect driver.screen.contains("Save your changes") and not driver.session.has_quit()
  driver.press(ctrl_c)
  expect driver.session.has_quit()
}

test "another window's save is replaced only after asking" {
  var first = Driver("8\r")
  _ = Driver("9\rs")
  first.press("s")
  expect first.screen.contains("changed outside") and Driver().screen.contains("rolls [9]")
  first.answer("y")
  expect Driver().screen.contains("rolls [8]")
}

test "a save that a new link makes harmful is refused, and the changes are kept" {
  var driver = Driver("9\r")
  file_details.make_symlink("pack.json", "pack/override.json")
  driver.press("s")
  expect driver.screen.contains("Not saved: pack.json is the same file as override.json")
  io.remove("pack/override.json")
  driver.press("s")
  expect Driver().screen.contains("rolls [9]")
}

test "a save that fails says so, and can be tried again" {
  Fs.free_bytes = 0
  var driver = Driver("9\rs")
  expect driver.screen.contains("didn't finish") and driver.app.is_unsaved()
  Fs.free_bytes = 1_000_000
  driver.press("s")
  expect not driver.app.is_unsaved()
}

test "a change that's undone after a failed save is unsaved, if the save got it to the disk" {
  Fs.free_bytes = each(0, 500)
  var driver = Driver("9\rsu")
  expect driver.app.draft().settings.is_empty()
  expect driver.screen.contains("unsaved changes") or Driver().app.draft().settings.is_empty()

  Fs.free_bytes = 1_000_000
  driver.press("s")
  expect not driver.app.is_unsaved() and Driver().app.draft().settings.is_empty()
}

test "a failed save of no changes leaves nothing unsaved" {
  Fs.free_bytes = 0
  expect Driver("sq").session.has_quit()
}

test "whatever is pressed, a saved pack opens with its essential items" (choices: [u8; 30]) {
  var driver = Driver()
  for choice in choices {
    events = driver.session.active_events()
    driver.session.send_event(events[choice % events.size])
    driver.press("")
  }

  reopened = Driver().app.draft()
  expect reopened.lost.is_empty()
  if not driver.app.is_unsaved() { expect reopened.after.pack == driver.app.pack() }
}

test "a screen of any size can be drawn" (columns: u8, rows: u8) {
  var driver = Driver(each("9", "\t5", "9\rq", "c9\r", "c9\r\t5", "\t/al", "\t/z\r", "\t/dia\r9"))
  driver.session.resize((Int(columns), Int(rows)))
  driver.press("")
}
