// The program's state, and what each command does to it. Each part of that state has its own
// module, and this one keeps them in step. None of them knows about the screen.
import ./chance_dialog { ChanceDialog }
import ./definition { Name }
import ./document { Document }
import ./draft { Draft }
import ./field { Field }
import ./filter { Filter }
import ./folder { Opened }
import ./form { Form, Scope }
import ./item_list { ItemList }
import ./mods { SetEssential, Setting }
import ./pack { Pack, TableId }
import ./pause
import ./prompts { Prompts }
import ./saving
import ./wish { Wish }

pub type Notice = news(Text) | problem(Text) | essentials_lost(List<Name>)

pub type App {
  pub readonly document: Document,
  pub readonly scope: Scope = :all_chests,
  pub readonly chest_row: Size = 0,
  pub form: Form = Form(),
  pub readonly items: ItemList,
  pub is_typing_filter: Bool = false,
  pub readonly chance_dialog: ChanceDialog? = none,
  pub prompts: Prompts = Prompts(),
  pub notice: Notice? = none,
}

pub fn App.new(opened: Opened) -> App {
  var app = App { document: Document(opened), items: ItemList(opened.draft, Filter {}) }
  app.select_chest(0)
  app.list_left_out()
  app
}

fn App.list_left_out(edit self) {
  claim @prompts.has_list() == ((old @prompts).has_list() or not @document.left_out.is_empty())

  if not @document.left_out.is_empty() { @prompts.open(:left_out) }
}

pub fn App.draft(self) -> read Draft { @document.draft }
pub fn App.pack(self) -> read Pack { @document.draft.after.pack }

pub fn App.chest(self) -> TableId { @pack().chests[@chest_row] }
pub fn App.table_name(self, table: TableId) -> Name { @pack().tables[table].name }

pub fn App.chest_name(self) -> Name { @table_name(@chest()) }

// The chest whose own values are being edited, if it isn't all of them.
pub fn App.edited_chest(self) -> Name? {
  if @scope is :one_chest { @chest_name() } else { none }
}

pub fn App.switch_scope(edit self) {
  @scope = if @scope is :one_chest { :all_chests } else { :one_chest }
  if @chance_dialog is some(dialog) { @propose(dialog.wish) }
}

pub fn App.select_chest(edit self, row: Size) {
  @chest_row = row
  @items.list_chest(@document.draft.after.value, @chest())
  @form.list_chest(@document.draft.after.pack, @chest())
}

pub fn App.select_item_row(edit self, row: Size) { @items.select_row(row) }

pub fn App.set_filter(edit self, take filter: Filter) {
  // Only what's shown changes, and not the odds, the settings, their undo or what's saved.
  claim identical(self, App { ..old self, items: @items, chance_dialog: @chance_dialog })
  claim identical(@chance_dialog?.wish, (old @chance_dialog)?.wish)
  claim identical(@chance_dialog?.proposal, (old @chance_dialog)?.proposal)

  // The list of items gets this filter, and keeps its selection if it can.
  claim @items.is_narrowed_from(old @items, old filter)

  @items.set_filter(filter)
  if edit @chance_dialog is some(dialog) { dialog.narrow(@items.filter) }
}

pub fn App.field(self) -> Field { @form.field(@pack()) }

pub fn App.has_own_values(self) -> Bool { @pack().own.has(@chest()) }
pub fn App.is_own(self, field: Field) -> Bool { @draft().find(field, @chest_name()) is not none }

// Returns false if what's typed isn't a value for the field. It's then kept, to be corrected.
pub fn App.accept_typed(edit self) -> Bool {
  field = @field()
  setting = field.parse(@form.typed else return true) else {
    @notice = :problem("Type {field.hint()}.")
    return false
  }

  @form.typed = none
  @change(setting.for_chest(@edited_chest()))
  true
}

pub fn App.toggle_essential(edit self) {
  item = @items.selected() else return
  @change(:essential(SetEssential { item, to: not @pack().essential.has(item) }))
}

// Starts a wish for the selected item.
pub fn App.start_wish(edit self, typed: Str) {
  item = @items.selected() else return
  wish = Wish.start(@draft(), @chest(), item, typed) else {
    @notice = :problem("No table of this chest has an entry for {item}.")
    return
  }

  @set_wish(wish)
}

pub fn App.set_wish(edit self, take wish: Wish) {
  if @chance_dialog is some(dialog) and dialog.wish == wish { return }
  @propose(wish)
}

fn App.propose(edit self, take wish: Wish) {
  @chance_dialog = ChanceDialog(wish, @draft(), @scope, @items.filter)
}

pub fn App.drop_wish(edit self) { @chance_dialog = none }

pub fn App.grant_wish(edit self) {
  setting = @chance_dialog?.proposal?.setting else return
  @drop_wish()
  @change(:weight(setting))
  whose = setting.chest.map(chest => " for {chest} only") else ""
  @notice = :news("The weight of {setting.entry} in {setting.table} is now {setting.to}{whose}.")
}

// The selected chest's own value goes first. A shared setting is removed even if the pack has the
// same value, as it may after a mod's update.
pub fn App.reset_field(edit self) {
  field = @field()
  chest = if @is_own(field) { @chest_name() } else { @edited_chest() }
  if @draft().find(field, chest) is not none { @document.apply(@draft().without(field, chest)) }
}

pub fn App.undo(edit self) {
  if not @document.undo() { @notice = :news("There's nothing to undo.") }
}

fn App.change(edit self, setting: Setting) {
  chest = @chest_name()
  if setting != @draft().value(Field.set_by(setting), chest) {
    @document.apply(@draft().with_edit(setting, chest))
  }
}

pub fn App.is_unsaved(self) -> Bool { @document.is_unsaved() }

// Returns true if both files were saved.
pub fn App.save(edit self) -> Bool { @save_over(@document.override_bytes) }

// Saves, unless the override file holds something other than `seen`.
pub fn App.save_over(edit self, take seen: List<u8>?) -> Bool {
  // A setting is dropped only by a save that succeeds, after the list that had it was closed.
  claim if (old @prompts).has_list() { saving.save never called }
  claim every setting: Setting {
    @document.holds(setting) == (old @document).holds(setting)
      or (result and (old @document).leaves_out(setting))
  }

  // The settings that were saved are still those in the form.
  claim if result { @document.draft.settings == old @document.draft.settings }

  // Whatever prompt a save brings up starts by ignoring keys.
  claim if @prompts.has_question() or (@prompts.has_list() and not (old @prompts).has_list()) {
    @prompts.pause == pause.begun
  }

  @prompts.close_question()
  @drop_wish()  // It would cover the notice.
  if @prompts.has_list() {
    @notice = :problem("Not saved: check the settings that are left out, and save again.")
    return false
  }

  @document.save_over(seen) catch e {
    match e {
      :pack_changed => @take_up_pack()
      :unusable(message) => @notice = :problem("Not saved: {message}.")
      :essentials_lost(items) => @notice = :essentials_lost(items)
      :changed_elsewhere(bytes) => @prompts.open(:replace_override(bytes))
      :failed(error) => @notice = :problem("The save didn't finish: {error.unquoted()}")
    }

    return false
  }

  @notice = :news("Saved override.json and comparison.txt.")
  true
}

// Shows the curator's settings on the pack as it is now, with the same things selected.
fn App.take_up_pack(edit self) {
  proved require not @prompts.has_list()

  // The settings that are left out of the new pack are listed.
  claim if folder.read_pack returned _ { @prompts.has_list() == not @document.left_out.is_empty() }

  selected = @selection()
  @document.take_up_pack() catch e {
    @notice = :problem("Not saved: {e.message}.")
    return
  }

  @items = ItemList(@draft(), @items.filter)
  @list_left_out()
  @select(selected)
  @notice = :problem("Not saved: the pack has changed. Check the odds, and save again.")
}

// What's selected in each panel, by names that outlast a change to the pack.
data Selection { chest: Name, row: Field, item: Name? }

fn App.selection(self) -> Selection {
  Selection {
    chest: @chest_name(),
    row: @form.rows[@form.row].nearest_field(@pack(), :weight),
    item: @items.selected(),
  }
}

// A panel goes back to its top if what it had selected is gone.
fn App.select(edit self, wanted: Selection) {
  forecast = copy @draft().after
  pack = forecast.pack
  @select_chest(pack.chests.find_where(chest => pack.tables[chest].name == wanted.chest) else 0)
  @form.select_row(
    @form.rows.find_where(row => row.nearest_field(pack, :weight) == wanted.row) else 0
  )
  @items.select(wanted.item)
}
