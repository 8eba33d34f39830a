// Drawn runs of keys are compared with a plain version of the filter's rules, and with a second
// form that makes the same edits with no filter.
import ./app { App }
import ./definition { Name }
import ./driver { Driver, back_tab, backspace, down, escape, up }
import ./example { example_disk }
import ./folder

with Fs, Disk, FileInfo, FileControl = example_disk()

table Letter | text: Str {
  a          | "a"
  l          | "L"
  e          | "e"
  s          | "s"
  r          | "R"
  line       | "_"
}

type Step =
  | letter(Letter)
  | erase
  | clear
  | next_item
  | previous_item
  | next_chest
  | previous_chest
  | mark
  | wish(percent: u8)
  | undo
  | save

type Run {
  driver: Driver,
  unfiltered: App,
  text: Text = "",
  is_typing: Bool = false,
  selected: Name? = "bread",
}

fn Run.new() -> Run {
  for path, bytes in example_disk().files { Fs.files["other_{path}"] = bytes }
  Run { driver: Driver.small_in_odds(""), unfiltered: App(folder.open("other_pack")) }
}

fn Run.shown(self) -> List<Name> {
  @unfiltered.items.shown.filter(name => {
    for end in @text.size..=name.size {
      if name[end - @text.size..end].equals_no_case_ascii(@text) { return true }
    }

    false
  })
}

fn Run.type_key(edit self, key: Str) {
  @driver.press(if @is_typing { "{key}" } else { "/{key}" })
  @is_typing = true
}

fn Run.command(edit self, keys: Str) {
  @driver.press(if @is_typing { "\r{keys}" } else { "{keys}" })
  @is_typing = false
}

// These keys end any typing by themselves.
fn Run.move(edit self, keys: Str) {
  @driver.press(keys)
  @is_typing = false
}

fn Run.move_item(edit self, key: Str, rows: Int) {
  @move(key)
  shown = @shown()
  at = shown.find_where(name => name == @selected) else return
  @selected = shown[(at + rows).clamp(0, shown.size - 1)]
}

fn Run.move_chest(edit self, key: Str, rows: Int) {
  @move("\t{key}{back_tab}")
  row = @unfiltered.chest_row + rows
  if row is not 0..=2 { return }
  @unfiltered.select_chest(row)
  @selected = none
}

// Selects the same item in the second form. Returns false if there's none.
fn Run.follow_selection(edit self) -> Bool {
  row = @unfiltered.items.shown.find_where(name => name == @selected) else return false
  @unfiltered.select_item_row(row)
  true
}

fn Run.take_step(edit self, step: Step) {
  match step {
    :letter(letter) => {
      @type_key(letter.text)
      @text.add(letter.text)
    }
    :erase => {
      @type_key(backspace)
      _ = @text.pop()
    }
    :clear => {
      @move(escape)
      @text = ""
    }
    :next_item => @move_item(down, 1)
    :previous_item => @move_item(up, -1)
    :next_chest => @move_chest(down, 1)
    :previous_chest => @move_chest(up, -1)
    :mark => {
      @command("e")
      if @follow_selection() { @unfiltered.toggle_essential() }
    }
    :wish(percent) => {
      @command("{percent % 100}\r")
      if @follow_selection() { @unfiltered.start_wish("{percent % 100}") }
      @unfiltered.grant_wish()
    }
    :undo => {
      @command("u")
      @unfiltered.undo()
    }
    :save => {
      @command("s")
      _ = @unfiltered.save()
    }
  }

  if not @shown().any(name => name == @selected) { @selected = @shown().first() }
}

test "keys act on the highlighted item, and edit and save as they do with no filter" (
  steps: [Step; 20],
) {
  run_as_written()
  var run = Run()
  for step in steps {
    run.take_step(step)
    app = run.driver.app
    expect app.items.filter.text == run.text and app.items.shown == run.shown()
    expect run.driver.highlighted.replace("★", "").words().first() == run.selected
    expect app.draft() == run.unfiltered.draft() and app.is_unsaved() == run.unfiltered.is_unsaved()
    for file in ["override.json", "comparison.txt"] {
      expect Fs.files.get("pack/{file}") == Fs.files.get("other_pack/{file}")
    }
  }
}
