// The pack's files change while the form is open.
import io
import json
import ./comparison
import ./driver { Driver, down }
import ./samples { Sketch, Tiny, example_disk, with_change }

with Fs, Disk, FileInfo, FileControl = example_disk()

const hard_times = "pack/mods/hard_times.json"
const has_changed = "Not saved: the pack has changed. Check the odds, and save again."

fn update_mod(change: Str) {
  io.save(hard_times, with_change(io.read(hard_times), change))
}

// Chests a and b each hold the essential key, and the one mod has no changes.
fn put_two_chests() {
  chest = `{"entries": [{"item": "key"}, {"item": "coal"}]}`
  io.save("pack/pack.json", concat([
    `{"name": "Keys", "mods": ["hard_times"], "chests": ["a", "b"], "essential": ["key"],`,
    `"tables": {"a": ` + chest + `, "b": ` + chest + "}}",
  ]))
  io.save(hard_times, `{"changes": []}`)
}

test "a save can't lose an essential item that a mod's update took from the other chest" {
  put_two_chests()
  var driver = Driver("{down}0\r")
  update_mod(`{"op": "remove_entry", "table": "b", "entry": "key"}`)
  files = copy Fs.files

  driver.press("s")
  expect not Fs.files.has("pack/override.json") and driver.screen.contains(has_changed)
  expect driver.screen.contains("Saving is blocked: no chest gives essential key")
  driver.press("s")
  expect Fs.files == files
  driver.press("rs")
  expect driver.screen.contains("Saved override.json") and Driver().app.draft.lost.is_empty()
}

type Step =
  | tune(chest: u8, row: u8, side: Side, to: Tiny)
  | mark(row: u8)
  | undo
  | save
  | reopen
  | write_pack(Tiny)
  | write_mod(ModText)

type ModText =
  | empty
  | removal(table: Tiny, entry: Tiny)
  | extra_chest
  | looping
  | cut_short
  | missing

fn write_mod(text: ModText) {
  changes: Text = match text {
    :empty => ""
    :removal(table, entry) =>
      `{"op": "remove_entry", ` + "\"table\": \"t{table}\", \"entry\": \"e{entry}\"}"
    :extra_chest =>
      `{"op": "put_table", "table": "extra", "contents": {"entries": [{"item": "i0"}]}},`
        + `{"op": "add_chest", "table": "extra"}`
    :looping => `{"op": "add_entry", "table": "t0", "entry": {"table": "t0"}}`
    :cut_short => `{"op":`
    :missing => return io.remove(hard_times)
  }

  io.save(hard_times, `{"changes": [` + changes + "]}")
}

// The third version of the pack is the first, without its mod.
fn write_pack(sketches: [Sketch; 2], version: Tiny) {
  var source = sketches[version % 2].definition()
  if version < 2 { source.mods = ["hard_times"] }
  io.save("pack/pack.json", json.encode(source))
}

// Takes any step but a save.
fn take_step(edit app: App, step: Step, sketches: [Sketch; 2]) {
  match step {
    :tune(chest, row, side, to) => {
      app.select_chest(chest % app.draft.after.pack.chests.size)
      app.select_row(row % app.rows.size)
      (app.side, app.typed) = (side, "{to}")
      expect app.accept_typed()
    }
    :mark(row) => {
      app.item_row = row % max(app.items.size, 1)
      app.toggle_essential()
    }
    :undo => app.undo()
    :save => {}
    :reopen => app = App(folder.open("pack") catch _ { return })
    :write_pack(version) => write_pack(sketches, version)
    :write_mod(text) => write_mod(text)
  }
}

// Tries to save. That either writes nothing, or gives just what the form shows.
fn expect_true_save(edit app: App) {
  files = copy Fs.files
  app.is_listing_left_out = false
  if not app.save() {
    expect Fs.files == files
    return
  }

  reopened = folder.open("pack")
  expect reopened.draft == app.draft and reopened.left_out.is_empty()
  expect reopened.draft.lost.is_empty() and not app.is_unsaved()
  expect io.read_text("pack/comparison.txt") == comparison.report(reopened.draft)
}

test "however the pack's files change, what's saved is what opens" (
  sketches: [Sketch; 2],
  steps: [Step; 24],
) {
  run_as_written()
  write_pack(sketches, 0)
  write_mod(:empty)
  var app = App(folder.open("pack"))
  for step in steps {
    take_step(edit app, step, sketches)
    if step is :save { expect_true_save(edit app) }
  }
}
