// The pack's files change while the form is open.
import io
import tasks
import ./comparison
import ./definition { Definition }
import ./driver { Driver, back_tab, down, escape, left }
import ./example {
  example_disk, hard_times, put_pack, to_diamond_weight, to_saddle_weight, update_mod,
}
import ./field { setting_label, value_text }
import ./form { Side }
import ./mods { SetWeight }
import ./override
import ./samples { Sketch, Tiny, own }

with Fs, Disk, FileInfo, FileControl = example_disk()

const has_changed = "Not saved: the pack has changed. Check the odds, and save again."
const ruby_60 = `{"op": "set", "field": "weight", "table": "gems", "entry": "ruby", "to": 60}`
const no_diamond = `{"op": "remove_entry", "table": "gems", "entry": "diamond"}`
const saddle_9 = Setting.weight(SetWeight { table: "dungeon", entry: "saddle", to: 9 })

fn saved_values() -> List<Text> {
  override.parse(io.read("pack/override.json"))
    .map(setting => "{setting_label(setting)}: {value_text(setting)}")
}

// Chests a and b each hold the essential key, and the one mod has no changes.
fn put_two_chests() {
  chest = `{"entries": [{"item": "key"}, {"item": "coal"}]}`
  io.save("pack/pack.json", concat([
    `{"name": "Keys", "mods": ["hard_times"], "chests": ["a", "b"], "essential": ["key"],`,
    `"tables": {"a": ` + chest + `, "b": ` + chest + "}}",
  ]))
  io.save(hard_times, `{"changes": []}`)
}

test "a save can't lose an essential item that a mod's update took from the other chest" {
  put_two_chests()
  var driver = Driver("{down}0\r")
  update_mod(`{"op": "remove_entry", "table": "b", "entry": "key"}`)
  files = copy Fs.files

  driver.press("s")
  expect not Fs.files.has("pack/override.json") and driver.screen.contains(has_changed)
  expect driver.screen.contains("Saving is blocked: no chest gives essential key")
  driver.press("s")
  expect Fs.files == files
  driver.press("rs")
  expect driver.screen.contains("Saved override.json") and Driver().app.draft().lost.is_empty()
}

test "an update that brings an essential item back is taken up, though saving was blocked" {
  put_two_chests()
  update_mod(`{"op": "remove_entry", "table": "b", "entry": "key"}`)
  var driver = Driver("{down}0\r")
  io.save(hard_times, `{"changes": []}`)
  driver.press("s")
  expect driver.screen.contains(has_changed) and not driver.screen.contains("blocked")
  driver.press("s")
  expect saved_values() == ["Weight of key in a: 0"]
}

test "save and quit takes up a changed pack, and stays open with the new odds" {
  var driver = Driver("{to_diamond_weight}35\r")
  expect driver.screen.contains("diamond 10.10%")
  update_mod(ruby_60)
  files = copy Fs.files

  driver.press("qs")
  expect Fs.files == files and not driver.session.has_quit()
  expect driver.screen.contains(has_changed) and driver.screen.contains("diamond 8.47% 2.87%")
  driver.press("u")
  expect driver.screen.contains("nothing to undo") and driver.screen.contains("diamond 8.47%")
  driver.press("s")
  expect io.read_text("pack/comparison.txt").contains("diamond  likelier       2.87%   8.47%")
}

test "a pack that can't be opened leaves the form as it was" {
  var driver = Driver("{to_diamond_weight}35\r")
  old_text = io.read(hard_times)
  is_missing = each(false, true)
  update_mod(`{"op": "add_entry", "table": "gems", "entry": {"table": "dungeon"}}`)
  if is_missing { io.remove(hard_times) }
  files = copy Fs.files

  driver.press("s")
  expect driver.screen.contains(
    if is_missing {
      "Not saved: pack/mods/hard_times.json: no such file or folder."
    } else {
      "Not saved: table dungeon calls itself: dungeon -> gems -> dungeon."
    }
  )
  expect Fs.files == files and driver.screen.contains("diamond 10.10%")

  io.save(hard_times, old_text)
  driver.press("s")
  expect saved_values() == ["Weight of diamond in gems: 35"]
  driver.press("u")
  expect driver.screen.contains("diamond 3.55%")
}

test "a save lists the settings that a changed pack doesn't fit, and the next one drops them" {
  var driver = Driver("{to_saddle_weight}24{down.repeat(9)}35\r")
  update_mod(no_diamond)
  files = copy Fs.files

  driver.press(each("s", "ss", "qs"))
  expect Fs.files == files and not driver.session.has_quit()
  expect driver.screen.contains("1 setting left out") and driver.screen.contains(has_changed)
  expect driver.screen.contains("Weight of diamond in gems: 35")
  expect driver.screen.contains("table gems has no entry diamond")
  driver.answer("\r")
  expect driver.screen.contains(has_changed) and driver.screen.contains("saddle 50.55% 31.48%")
  driver.press("s")
  expect saved_values() == ["Weight of saddle in dungeon: 24"]
}

test "a key that's sent with the s doesn't close the list of settings that are left out" {
  io.save("pack/override.json", override.encode([saddle_9]))
  var driver = Driver.small()
  update_mod(`{"op": "remove_entry", "table": "dungeon", "entry": "saddle"}`)
  key = each("\r", escape)
  driver.press("s{key}")
  driver.wait(1s)
  expect driver.screen.contains("Weight of saddle in dungeon: 9")
  expect saved_values() == ["Weight of saddle in dungeon: 9"]

  driver.press("{key}s")
  expect saved_values() == []
}

test "nor does it answer the question about a changed override" {
  var driver = Driver.small("5\r")
  io.save("pack/override.json", override.encode([saddle_9]))
  driver.press("s{each("y", escape)}")
  driver.wait(1s)
  expect driver.screen.contains("changed outside")
  expect saved_values() == ["Weight of saddle in dungeon: 9"]

  driver.press("y")
  expect saved_values() == ["Rolls of dungeon: 5"]
}

test "a setting that was left out comes back if it fits again before it's dropped" {
  _ = Driver("{to_diamond_weight}35\rs")
  old_text = io.read(hard_times)
  update_mod(no_diamond)
  var driver = Driver()
  driver.answer("\r")
  io.save(hard_times, old_text)
  driver.press("s")
  expect driver.screen.contains("diamond 10.10%") and not driver.screen.contains("unsaved")
  driver.press("s")
  expect saved_values() == ["Weight of diamond in gems: 35"]
}

test "an own value follows the mods' updates, until its chest no longer reaches its table" {
  own = SetWeight { table: "gems", entry: "diamond", to: 35, chest: "dungeon" }
  io.save("pack/override.json", override.encode([:weight(own)]))
  var driver = Driver()
  update_mod(ruby_60)
  driver.press("s")
  expect driver.screen.contains(has_changed)
  expect driver.chances("diamond") == ["8.47%", "1.60%", "5.35%"]

  update_mod(`{"op": "set", "field": "weight", "table": "dungeon", "entry": "gems", "to": 0}`)
  driver.press("s")
  expect driver.screen.contains(has_changed) and not driver.screen.contains("left out")

  update_mod(`{"op": "remove_entry", "table": "dungeon", "entry": "gems"}`)
  driver.press("s")
  expect driver.screen.contains("Weight of diamond in gems for dungeon: 35")
  expect driver.screen.contains("dungeon doesn't reach gems")
  driver.answer("\rs")
  expect saved_values() == []
}

test "r, and the story of a field, refer to the new pack" {
  var driver = Driver("{to_diamond_weight}{down}7\r")
  update_mod(ruby_60)
  driver.press("s{left}")  // The notice is in the story's place until the next key.
  expect driver.screen.contains("ruby in gems was 60: more_gems added it, then hard_times set 60")
  driver.press("r")
  expect driver.screen.contains("ruby [60]") and driver.app.draft().settings.is_empty()
}

test "r takes a setting out of the override, even if an update has given the pack its value" {
  var driver = Driver("{to_diamond_weight}{down}60\r")
  update_mod(ruby_60)
  driver.press("ss")
  expect saved_values() == ["Weight of ruby in gems: 60"]
  driver.press("rs")
  expect saved_values() == []
  driver.press("us")
  expect saved_values() == ["Weight of ruby in gems: 60"]
}

test "what's selected stays so when a changed pack moves it" {
  var driver = Driver("{back_tab}{down}\t{down.repeat(2)}\t{down.repeat(3)}")
  selected = driver.app.selection()
  expect selected
    == Selection { chest: "mineshaft", row: :weight("mineshaft", "supplies"), item: "opal" }
  update_mod(`{"op": "remove_entry", "table": "mineshaft", "entry": "rail"}`)
  update_mod(no_diamond)
  source = io.read_text("pack/pack.json")
  io.save("pack/pack.json", source.replace(`["dungeon", "mineshaft"]`, `["mineshaft"]`))
  driver.press("s")
  expect driver.screen.contains(has_changed) and driver.app.selection() == selected
  expect (driver.app.chest_row, driver.app.form.row, driver.app.items.row) == (0, 1, 2)
}

test "an essential item that an update removes everywhere can still be unmarked" {
  var driver = Driver()
  update_mod(`{"op": "remove_entry", "table": "relics", "entry": "portal_key"}`)
  driver.press("s\t{down.repeat(20)}es")
  expect saved_values() == ["Essential mark on portal_key: no"]
}

test "taking up a pack doesn't hide another window's save, even after agreeing to replace it" {
  var driver = Driver("8\r")
  _ = Driver("9\rs")
  has_agreed = each(false, true)
  if has_agreed { driver.press("s") }
  update_mod(ruby_60)
  driver.answer(if has_agreed { "y" } else { "s" })
  expect driver.screen.contains(has_changed) and driver.screen.contains("rolls [8]")
  driver.press("s")
  expect driver.screen.contains("changed outside") and saved_values() == ["Rolls of dungeon: 9"]
  driver.answer("y")
  expect saved_values() == ["Rolls of dungeon: 8"]
}

test "an update that comes while a save waits for another's is noticed" {
  run_as_written()
  var app = Driver("9\r").app
  _ = tasks.all(
    () => {
      _ = tasks.sleep(1s)
      expect not app.save()
    },
    () => {
      _lock = io.lock("pack/")
      _ = tasks.sleep(2s)
      update_mod(ruby_60)
    },
  )
  expect app.notice == :problem(has_changed) and not Fs.files.has("pack/override.json")
}

test "an override that's deleted from outside is written again only after asking" {
  var driver = Driver.small("5\rs")
  io.remove("pack/override.json")
  files = copy Fs.files
  driver.press("6\rs")
  expect driver.screen.contains("override.json has been changed outside")

  driver.wait(1s)
  driver.press(escape)
  expect Fs.files == files and Fs.files.has("pack/comparison.txt")
  expect driver.screen.contains("unsaved changes") and not driver.screen.contains("outside")

  driver.press("s")
  driver.wait(1s)
  driver.press("y")
  expect saved_values() == ["Rolls of dungeon: 6"] and driver.screen.contains("saddle 53.56%")
}

test "a save gives up after five seconds if the folder stays locked, and can be tried again" {
  run_as_written()
  var driver = Driver.small("5\r")
  lock = io.lock("pack/")
  start = Clock.monotonic()
  driver.press("s")
  expect 5s <= Clock.monotonic() - start < 5.1s
  expect driver.screen.contains("The save didn't finish")
  expect Fs.files == example_disk().files and driver.screen.contains("unsaved changes")

  _ = take lock
  driver.press("s")
  expect saved_values() == ["Rolls of dungeon: 5"] and not driver.screen.contains("unsaved")
}

test "an item that no table has an entry for takes no chance, and only its mark is compared" {
  update_mod(`{"op": "remove_entry", "table": "relics", "entry": "portal_key"}`)
  var driver = Driver.small_in_odds(down.repeat(20))
  expect driver.highlighted.contains("portal_key")
  driver.press("5")
  expect not driver.screen.contains("Desired chance") and not driver.screen.contains("unsaved")
  expect driver.screen.contains("No table of this chest has an entry for portal_key.")

  driver.press("es")
  expect io.read_text("pack/comparison.txt").starts_with("""
    Hollow Peaks: the override compared with the original pack
    Mods in both: more_gems, sunken_ships, hard_times

    Setting                       Was  Now
    Essential mark on portal_key  yes   no

    Chest dungeon: no change

    Chest mineshaft: no change

    Chest shipwreck: no change

    """)
}

type Step =
  | tune(chest: u8, row: u8, side: Side, to: Tiny)
  | tune_own(chest: u8, row: u8, side: Side, to: Tiny)
  | mark(row: u8)
  | undo
  | save
  | reopen
  | write_pack(Tiny)
  | write_mod(ModText)

type ModText =
  | empty
  | removal(table: Tiny, entry: Tiny)
  | extra_chest
  | table_as_chest
  | looping
  | cut_short
  | missing

fn write_mod(text: ModText) {
  changes: Text = match text {
    :empty => ""
    :removal(table, entry) =>
      `{"op": "remove_entry", ` + "\"table\": \"t{table}\", \"entry\": \"e{entry}\"}"
    :extra_chest =>
      `{"op": "put_table", "table": "extra", "contents": {"entries": [{"item": "i0"}]}},`
        + `{"op": "add_chest", "table": "extra"}`
    :table_as_chest => `{"op": "add_chest", "table": "t0"}`
    :looping => `{"op": "add_entry", "table": "t0", "entry": {"table": "t0"}}`
    :cut_short => `{"op":`
    :missing => return io.remove(hard_times)
  }

  io.save(hard_times, `{"changes": [` + changes + "]}")
}

// The third version of the pack is the first, without its mod.
fn write_pack(sketches: [Sketch; 2], version: Tiny) {
  var source = sketches[version % 2].definition()
  if version < 2 { source.mods = ["hard_times"] }
  put_pack(source)
}

// Takes any step but a save.
fn take_step(edit app: App, step: Step, sketches: [Sketch; 2]) {
  match step {
    :tune(chest, row, side, to) => {
      app.select_chest(chest % app.pack().chests.size)
      app.form.select_row(row % app.form.rows.size)
      (app.form.side, app.form.typed) = (side, "{to}")
      expect app.accept_typed()
    }
    :tune_own(chest, row, side, to) => {
      app.switch_scope()
      take_step(edit app, :tune(chest, row, side, to), sketches)
      app.switch_scope()
    }
    :mark(row) => {
      app.select_item_row(row % max(app.items.shown.size, 1))
      app.toggle_essential()
    }
    :undo => app.undo()
    :save => {}
    :reopen => app = App(folder.open("pack") catch _ { return })
    :write_pack(version) => write_pack(sketches, version)
    :write_mod(text) => write_mod(text)
  }
}

// Tries to save. That either writes nothing, or gives just what the form shows.
fn expect_true_save(edit app: App) {
  files = copy Fs.files
  app.prompts.close_list()
  if not app.save() {
    expect Fs.files == files
    return
  }

  reopened = folder.open("pack")
  expect reopened.draft == app.draft() and reopened.left_out.is_empty()
  expect reopened.draft.lost.is_empty() and not app.is_unsaved()
  expect io.read_text("pack/comparison.txt") == comparison.report(reopened.draft)
}

test "however the pack's files change, what's saved is what opens" (
  sketches: [Sketch; 2],
  steps: [Step; 24],
) {
  run_as_written()
  write_pack(sketches, 0)
  write_mod(:empty)
  var app = App(folder.open("pack"))
  for step in steps {
    take_step(edit app, step, sketches)
    if step is :save { expect_true_save(edit app) }
  }
}

fn model_reaches(original: Definition, from: Name, to: Name) -> Bool {
  from == to or original.tables[from].entries.any(entry => {
    entry.table is some(called) and model_reaches(original, called, to)
  })
}

// Whether the setting fits the pack, worked out without applying it.
fn model_fits(original: Definition, setting: Setting) -> Bool {
  if setting.chest() is some(chest) and setting.table() is some(table) {
    if not original.chests.has(chest) or not model_reaches(original, chest, table) { return false }
  }

  match Field.set_by(setting) {
    :rolls(table) | :nothing(table) => original.tables.has(table)
    :weight(table, name) =>
      original.tables.get(table) is some(found) and found.entries.any(entry => entry.name() == name)
    :count(table, name) => original.tables.get(table) is some(found)
      and found.entries.any(entry => entry.name() == name and entry.table is none)
    :essential(_) => true
  }
}

// pack.json, and its mod if it lists one.
fn pack_texts() -> (List<u8>, List<u8>?) {
  text = Fs.files["pack/pack.json"]
  (text, if definition.parse(text).mods.is_empty() { none } else { Fs.files.get(hard_times) })
}

test "of own values for every table and chest, just those that fit are kept" (sketch: Sketch) {
  names: List<Name> = ["t0", "t1", "t2", "gone"]
  settings = names.flat_map(chest => names.map(table => own(chest, :count(table, "e0"), "2")))
  (draft, left_out) = Draft(sketch.definition()).with_fitting(settings)
  expect draft.settings == settings.filter(setting => model_fits(draft.original.value, setting))
  expect draft.settings.size + left_out.size == settings.size
}

test "a field that's reset has no setting, whatever the override held" (
  sketches: [Sketch; 2],
  side: Side,
) {
  run_as_written()

  // The override sets each field of one pack to what the other pack has, which may be the same.
  write_pack(sketches, 1)
  write_mod(:empty)
  other = App(folder.open("pack"))
  settings = other.form.rows.map(row => other.draft().value(row.nearest_field(other.pack(), side)))
  io.save("pack/override.json", override.encode(settings))
  write_pack(sketches, 0)

  var app = App(folder.open("pack"))
  app.form.side = side
  for row in 0..app.form.rows.size {
    app.form.select_row(row)
    others = app.draft().settings.filter(setting => Field.set_by(setting) != app.field())
    app.reset_field()
    expect app.draft().settings == others
  }
}

test "a save stops just when the pack's text has changed, and keeps or lists every setting" (
  sketches: [Sketch; 2],
  steps: [Step; 24],
) {
  run_as_written()
  write_pack(sketches, 0)
  write_mod(:empty)
  var app = App(folder.open("pack")), texts = pack_texts()
  for step in steps {
    if step is :reopen { continue }
    take_step(edit app, step, sketches)
    if step is not :save { continue }

    app.prompts.close_list()
    before = copy app
    is_saved = app.save()
    if pack_texts() == texts {
      expect is_saved == before.draft().lost.is_empty() and app.draft() == before.draft()
      continue
    }

    expect not is_saved
    (_, fresh) = folder.read_pack("pack") catch e {
      expect app.notice == :problem("Not saved: {e.message}.")
      expect app.draft() == before.draft() and app.document.undo_steps == before.document.undo_steps
      expect app.document.left_out == before.document.left_out
        and app.is_unsaved() == before.is_unsaved()
      continue
    }

    texts = pack_texts()
    mine = before.draft().settings + before.document.left_out.map(other => other.setting)
    misfits = mine.filter(setting => not model_fits(fresh.original.value, setting))
    expect app.draft() == fresh.with_settings(mine.filter(setting => not misfits.has(setting)))
    expect app.document.left_out.map(other => other.setting) == misfits
    expect app.prompts.has_list() == not misfits.is_empty()
    expect app.notice == :problem(has_changed) and app.document.undo_steps.is_empty()
    if not misfits.is_empty() { expect app.is_unsaved() }
  }
}
