// Opening and saving a pack's folder, with and without links in it.
import file_details
import system
import tasks
import ./comparison
import ./definition { Definition }
import ./example { diamond, example_disk, hard_times }
import ./field { Field, value_text }
import ./modded { Modded, item_names }
import ./model
import ./samples { typed }
import ./saving { NotSaved, save }

with Fs, Disk, FileInfo, FileControl = example_disk()

fn put_change(file: Str, change: Str) {
  Fs.files["pack/{file}"] = concat([`{"changes": [`, change, "]}"])
}

fn refusal() -> Text {
  _ = open("pack") catch e { return e.message }
  "opened"
}

test "mods apply in the pack's order, and the override comes last" {
  expect value_text(open("pack").draft.value(diamond)) == "10"

  put_change(
    "override.json",
    `{"op": "set", "field": "weight", "table": "gems", "entry": "diamond", "to": 7}`,
  )
  draft = open("pack").draft
  expect value_text(draft.value(diamond)) == "7" and draft.is_changed(diamond, chest: none)
}

fn expect_modeled_odds(draft: Draft, expected: Definition) {
  expect draft.after.pack.chests.map(id => draft.after.pack.tables[id].name) == expected.chests

  for at, chest in draft.after.pack.chests {
    for item in item_names {
      real = model.odds(expected, expected.chests[at], item)
      model.expect_odds(draft.after.odds(chest, item), real)
    }
  }
}

test "a modded pack opens with the model's odds" (seed: u64) {
  run_as_written()
  made = Modded(seed)
  Fs.files = made.files
  draft = open("pack").draft
  expect draft.original.value == made.expected
  expect_modeled_odds(draft, made.expected)
}

test "if a hand-written override sets a field twice, the later value counts" {
  set = `{"op": "set", "field": "weight", "table": "gems", "entry": "diamond", "to": `
  put_change("override.json", set + "7}, " + set + "10}")
  draft = open("pack").draft
  expect value_text(draft.value(diamond)) == "10" and draft.after == draft.before
  expect comparison.report(draft).contains("No setting has changed.")
}

test "a chest that two mods add is listed once" {
  put_change("mods/hard_times.json", `{"op": "add_chest", "table": "shipwreck"}`)
  expect open("pack").draft.after.pack.chests.size == 3
}

test "a loop that only two mods together make is refused" {
  put_change(
    "mods/hard_times.json",
    `{"op": "add_entry", "table": "gems", "entry": {"table": "shipwreck"}}`,
  )
  expect refusal() == "table gems calls itself: gems -> shipwreck -> gems"
}

test "a refusal names the file at fault" {
  put_change("override.json", `{"op": "set", "field": "rolls", "table": "gems", "to": -1}`)
  expect refusal().starts_with("override.json: changes[0].to: must be a whole number")

  put_change("mods/hard_times.json", `{"op": "remove_entry", "table": "gems", "entry": "jade"}`)
  expect refusal() == "mods/hard_times.json: change 1: table gems has no entry jade"

  io.remove("pack/mods/more_gems.json")
  expect refusal() == "pack/mods/more_gems.json: no such file or folder"

  io.save("pack/pack.json", `{"name": "A", "chests": [], "tables": {"vault": {"rolls": "4-2"}}}`)
  expect refusal().starts_with("pack.json: tables.vault.rolls: must be a whole number")

  io.save("pack/pack.json", "\{")
  expect refusal().starts_with("pack.json: ")
}

test "a chest on an essential mark, or in a mod, is refused with the file's name" {
  put_change(
    "override.json",
    `{"op": "set", "field": "essential", "item": "ruby", "to": true, "chest": "dungeon"}`,
  )
  expect refusal().starts_with("override.json: ") and refusal().contains("chest")

  put_change(
    "mods/hard_times.json",
    `{"op": "set", "field": "nothing", "table": "dungeon", "to": 20, "chest": "dungeon"}`,
  )
  expect refusal()
    == "mods/hard_times.json: change 1: only the override can give a chest its own value"
}

test "an override that can't be read isn't taken to be missing" {
  io.make_folders("pack/override.json")
  expect refusal().starts_with("pack/override.json: ")
}

// Opens the pack, changes one field and saves it.
fn tune(field: Field, value: Str) {
  var opened = open("pack")
  save("pack", opened.source, typed(opened.draft, field, value), edit opened.override_bytes)
}

test "a save adds two files to the pack's, and reads back" {
  tune(diamond, "7")
  tune(:rolls("dungeon"), "1-9")
  draft = open("pack").draft
  expect draft.settings.map(setting => value_text(setting)) == ["7", "1-9"]
  expect io.read_text("pack/comparison.txt") == comparison.report(draft)

  given = example_disk().files
  expect Fs.files.size == given.size + 2
  for name, bytes in given { expect Fs.files[name] == bytes }
}

test "any edits to a modded pack read back, unless they lose an essential item" (seed: u64) {
  run_as_written()
  var made = Modded(seed)
  Fs.files = made.files

  // The second visit starts from the first one's override.
  for _ in 0..2 {
    var opened = open("pack")
    for _ in 0..6 {
      table = made.any_table()
      opened.draft = opened.draft.with_edit(made.set_field(table), selected: none)
    }

    edited = made.expected
    expect_modeled_odds(opened.draft, edited)
    lost = edited.essential.filter(item => {
      edited.chests.all(chest => model.odds(edited, chest, item).chance.is_zero())
    })

    expect opened.draft.lost.sorted() == lost.sorted()
    if not lost.is_empty() {
      files = copy Fs.files
      expect save(
        "pack",
        opened.source,
        opened.draft,
        edit opened.override_bytes,
      ) fails :essentials_lost(_)
      expect Fs.files == files
      return
    }

    save("pack", opened.source, opened.draft, edit opened.override_bytes)
    reopened = open("pack").draft
    expect reopened == opened.draft
    expect reopened.after.pack.essential.sorted() == edited.essential.sorted()
    expect io.read_text("pack/comparison.txt") == comparison.report(reopened)
    for name, bytes in made.files { expect Fs.files[name] == bytes }
  }
}

test "an override that's a link to a mod is refused, since a save would change the mod" {
  put_change("mods/hard_times.json", `{"op": "set", "field": "rolls", "table": "gems", "to": 2}`)
  file_details.make_symlink("mods/hard_times.json", "pack/override.json")
  expect refusal()
    == "mods/hard_times.json is the same file as override.json, which a save replaces"
}

test "so is a file of the pack that's a link to one that's saved" {
  (file, up) = each(("pack.json", "."), ("mods/hard_times.json", ".."))
  output = each("override.json", "comparison.txt")
  Fs.files["pack/{output}"] = Fs.files.swap_remove("pack/{file}") else panic("it's in the example")
  file_details.make_symlink(system.any_path("{up}/{output}"), system.any_path("pack/{file}"))
  expect refusal() == "{file} is the same file as {output}, which a save replaces"
}

test "an override that's a link to the comparison is refused, since a save would lose it" {
  file_details.make_symlink("comparison.txt", "pack/override.json")
  expect refusal() == "override.json is a link to a file that's missing"

  put_change("comparison.txt", "")
  expect refusal() == "override.json is the same file as comparison.txt, which a save replaces"
}

test "a link that's made while the pack is open doesn't let a save change a mod" {
  var opened = open("pack")
  file_details.make_symlink("mods/hard_times.json", "pack/override.json")
  mod = Fs.files[hard_times]

  // This is what's seen once the curator agrees to replace an override that has changed.
  opened.override_bytes = mod
  save("pack", opened.source, opened.draft, edit opened.override_bytes) catch _ {}
  expect Fs.files[hard_times] == mod
}

test "a comparison that's a broken link doesn't stop the pack from opening" {
  file_details.make_symlink("comparison.txt", "pack/comparison.txt")
  expect refusal() == "opened"
}

// `to` is where the file links to, or else "missing" or "plain".
fn plant(file: Str, to: Str) {
  match to {
    "missing" => {}
    "plain" => put_change(file, "")
    else => file_details.make_symlink(system.any_path(to), system.any_path("pack/{file}"))
  }
}

test "whatever links where, and whenever, a save reads back and leaves the pack's files alone" {
  run_as_written()
  mod = "mods/hard_times.json"
  override_to = each("missing", "plain", "comparison.txt", "spare.json", mod, "pack.json")
  comparison_to = each("missing", "plain", "override.json", "spare.json", mod)
  spare_to = each("missing", "plain", "comparison.txt", mod)
  opened = open("pack")
  draft = typed(opened.draft, diamond, "7")

  plant("override.json", override_to)
  plant("comparison.txt", comparison_to)
  plant("spare.json", spare_to)
  is_opened = refusal() == "opened"

  // The curator agrees to replace whatever is there.
  var seen = read_override("pack") catch _ { none }, is_saved = true
  save("pack", opened.source, draft, edit seen) catch _ { is_saved = false }

  for name, bytes in example_disk().files { expect Fs.files[name] == bytes }
  if is_opened { expect is_saved }
  if is_saved {
    expect open("pack").draft == draft
    expect io.read_text("pack/comparison.txt") == comparison.report(draft)
  }

  // A link is no reason to refuse, unless it leads to a file that has another use.
  has_own_file =
    override_to is "missing" | "plain" or (override_to, spare_to) == ("spare.json", "plain")
  if has_own_file and comparison_to is "missing" | "plain" { expect is_opened }
}

test "nothing is written while an essential item is lost" {
  expect tune(:rolls("relics"), "0") fails NotSaved.essentials_lost(["portal_key"])
  expect Fs.files == example_disk().files
}

test "of two curators who save at once, one is told of the other" {
  opened = open("pack")
  saved = tasks.map([7, 8], weight => {
    var seen: List<u8>? = none
    draft = typed(opened.draft, diamond, "{weight}")
    save("pack", opened.source, draft, edit seen) catch :changed_elsewhere(_) { return "" }

    "{weight}"
  })

  expect saved.join("") == value_text(open("pack").draft.value(diamond))
}

test "a power cut leaves the old override or the new, and no comparison of the other" {
  tune(diamond, "7")
  Disk.power_loss_after = each(0..16)
  var allowed: List<Text> = ["8"]
  tune(diamond, "8") catch _ { allowed.push("7") }
  Disk.restart(each(0..10))

  draft = open("pack").draft
  expect allowed.has(value_text(draft.value(diamond)))
  if io.exists("pack/comparison.txt") {
    expect io.read_text("pack/comparison.txt") == comparison.report(draft)
  }
}
