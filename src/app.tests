// The pack's files change while the form is open.
import io
import ./driver { Driver, down }
import ./samples { example_disk, with_change }

with Fs, Disk, FileInfo, FileControl = example_disk()

const hard_times = "pack/mods/hard_times.json"
const has_changed = "Not saved: the pack has changed. Check the odds, and save again."

fn update_mod(change: Str) {
  io.save(hard_times, with_change(io.read(hard_times), change))
}

// Chests a and b each hold the essential key, and the one mod has no changes.
fn put_two_chests() {
  chest = `{"entries": [{"item": "key"}, {"item": "coal"}]}`
  io.save("pack/pack.json", concat([
    `{"name": "Keys", "mods": ["hard_times"], "chests": ["a", "b"], "essential": ["key"],`,
    `"tables": {"a": ` + chest + `, "b": ` + chest + "}}",
  ]))
  io.save(hard_times, `{"changes": []}`)
}

test "a save can't lose an essential item that a mod's update took from the other chest" {
  put_two_chests()
  var driver = Driver("{down}0\r")
  update_mod(`{"op": "remove_entry", "table": "b", "entry": "key"}`)
  files = copy Fs.files

  driver.press("s")
  expect not Fs.files.has("pack/override.json") and driver.screen.contains(has_changed)
  expect driver.screen.contains("Saving is blocked: no chest gives essential key")
  driver.press("s")
  expect Fs.files == files
  driver.press("rs")
  expect driver.screen.contains("Saved override.json") and Driver().app.draft.lost.is_empty()
}
