import ./field { Field, value_text }
import ./samples { example_disk }

with Fs, Disk, FileInfo, FileControl = example_disk()

const diamond = Field.weight("gems", "diamond")

fn put_change(file: Str, change: Str) {
  Fs.files["pack/{file}"] = concat([`{"changes": [`, change, "]}"])
}

fn refusal() -> Text {
  _ = open("pack") catch e { return e.message }
  "opened"
}

test "mods apply in the pack's order, and the override comes last" {
  expect value_text(open("pack").draft.value(diamond)) == "10"

  put_change(
    "override.json",
    `{"op": "set", "field": "weight", "table": "gems", "entry": "diamond", "to": 7}`,
  )
  draft = open("pack").draft
  expect value_text(draft.value(diamond)) == "7" and draft.is_changed(diamond)
}

test "a loop that only two mods together make is refused" {
  put_change(
    "mods/hard_times.json",
    `{"op": "add_entry", "table": "gems", "entry": {"table": "shipwreck"}}`,
  )
  expect refusal() == "table gems calls itself: gems -> shipwreck -> gems"
}

test "a refusal names the file at fault" {
  put_change("override.json", `{"op": "set", "field": "rolls", "table": "vault", "to": 2}`)
  expect refusal() == "override.json: there's no table vault"

  put_change("mods/hard_times.json", `{"op": "remove_entry", "table": "gems", "entry": "jade"}`)
  expect refusal() == "mods/hard_times.json: change 1: table gems has no entry jade"

  io.remove("pack/mods/more_gems.json")
  expect refusal() == "pack/mods/more_gems.json: no such file or folder"

  io.save("pack/pack.json", "\{")
  expect refusal().starts_with("pack.json: ")
}
