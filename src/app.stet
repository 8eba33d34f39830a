// The state of the dialog. This module knows nothing about the screen.
import ./definition { Name }
import ./draft { Draft, LeftOut }
import ./field { Field }
import ./filter { Filter, ListedEffects }
import ./fitting
import ./folder { Opened, Source }
import ./form { Row, Scope, Side }
import ./mods { SetEssential, Setting }
import ./pack { TableId }
import ./pause
import ./prompts { Prompts }
import ./saving
import ./wish { Proposal, Wish }

pub type Notice = news(Text) | problem(Text) | essentials_lost(List<Name>)

pub type App {
  pub readonly draft: Draft,
  pub readonly chest_row: Size = 0,
  pub readonly all_items: Frozen<List<Name>> = Frozen.of([]),  // the chest's, and the strays
  pub readonly filter: Filter = Filter {},
  pub is_typing_filter: Bool = false,
  pub readonly items: List<Name> = [],  // those that match, which are the rows of the chest's odds
  pub item_row: Size = 0,
  pub readonly rows: List<Row> = [],  // the rows of the chest's form
  pub readonly row: Size = 0,
  pub side: Side = :weight,
  pub readonly scope: Scope = :all_chests,
  pub typed: Text? = none,  // what's being typed into the selected field
  pub notice: Notice? = none,
  pub prompts: Prompts = Prompts(),
  pub readonly wish: Wish? = none,
  pub readonly proposal: Frozen<Proposal>? = none,  // for that wish
  pub readonly listed_effects: Frozen<ListedEffects> = Frozen.of(ListedEffects {}),

  // The curator's settings that aren't in the draft. The next save drops them.
  pub readonly left_out: List<LeftOut>,

  // Essential items that no chest lists. They're shown in every chest, so that they can be
  // unmarked.
  strays: List<Name>,
  source: Frozen<Source>,
  undo_steps: List<Frozen<List<Setting>>> = [],  // the override before each change
  folder: Path,
  override_bytes: List<u8>?,
  saved: Set<Setting>?,  // none if a failed save may have left either override
}
  // Whatever else changes, the rows are just the items that match, in their usual order.
  claim @items == @all_items.value.filter(item => @filter.matches(item))

pub fn App.new(opened: Opened) -> App {
  var app = App {
    draft: opened.draft,
    left_out: opened.left_out,
    strays: find_strays(opened.draft),
    source: Frozen.of(opened.source),
    folder: opened.folder,
    override_bytes: opened.override_bytes,
    saved: Set.of(all_settings(opened.draft, opened.left_out)),
  }

  app.select_chest(0)
  app.list_left_out()
  app
}

fn App.list_left_out(edit self) {
  if not @left_out.is_empty() { @prompts.open(:left_out) }
}

fn find_strays(draft: Draft) -> List<Name> {
  Set.of(draft.before.pack.essential + draft.after.pack.essential)
    .keys()
    .filter(item => not draft.after.pack.chests.any(chest => draft.after.lists(chest, item)))
}

fn all_settings(draft: Draft, left_out: [LeftOut]) -> List<Setting> {
  draft.settings + left_out.map(other => other.setting)
}

pub fn App.chest(self) -> TableId { @draft.after.pack.chests[@chest_row] }
pub fn App.table_name(self, table: TableId) -> Name { @draft.after.pack.tables[table].name }

pub fn App.chest_name(self) -> Name { @table_name(@chest()) }

// The chest whose own values are being edited, if it isn't all of them.
fn App.edited_chest(self) -> Name? {
  if @scope is :one_chest { @chest_name() } else { none }
}

pub fn App.switch_scope(edit self) {
  @scope = if @scope is :one_chest { :all_chests } else { :one_chest }
  @propose()
}

pub fn App.scope_label(self, columns: Int) -> Text {
  chest = @edited_chest() else return "Editing: all chests"
  fitting.between("Editing: ", chest, " only", columns)
}

pub fn App.select_chest(edit self, row: Size) {
  @chest_row = row
  @all_items = Frozen.of(@draft.after.items(@chest()) + @strays)
  @items = @all_items.value.filter(item => @filter.matches(item))
  @item_row = 0
  @rows = form.rows(@draft.after.pack, @chest())
  @select_row(0)
}

fn App.selected_item(self) -> Name? { @items.get(@item_row) }

// Selects the first item if the wanted one isn't shown.
fn App.select_item(edit self, wanted: Name?) {
  @item_row = @items.find_where(item => item == wanted) else 0
}

pub fn App.set_filter(edit self, take filter: Filter) {
  claim @filter == old filter

  // Only what's shown changes, and not the odds, the settings, their undo or what's saved.
  claim identical(self, App {
    ..old self,
    filter: @filter,
    items: @items,
    item_row: @item_row,
    listed_effects: @listed_effects,
  })

  claim if (old self).selected_item() is some(item) and @items.has(item) {
    @selected_item() == item
  } else {
    @item_row == 0
  }

  selected = @selected_item()
  @filter = filter
  @items = @all_items.value.filter(item => @filter.matches(item))
  @select_item(selected)
  @list_effects()
}

// A click can move the selection while a value is being typed, which mustn't go to the new field.
pub fn App.select_row(edit self, row: Size) {
  @row = row
  @typed = none
}

pub fn App.field(self) -> Field { @rows[@row].nearest_field(@draft.after.pack, @side) }

pub fn App.has_own_values(self) -> Bool { @draft.after.pack.own.has(@chest()) }
pub fn App.is_own(self, field: Field) -> Bool { @draft.find(field, @chest_name()) is not none }

// What the mods did to the selected field, in order.
pub fn App.field_history(self) -> List<Text> {
  field = @field()
  var history = List<Text>()
  for (name, mod) in @source.mods {
    for change in mod.changes {
      history.push("{name} {field.effect_of(change) else continue}")
    }
  }

  history
}

// Returns false if what's typed isn't a value for the field. It's then kept, to be corrected.
pub fn App.accept_typed(edit self) -> Bool {
  field = @field()
  setting = field.parse(@typed else return true) else {
    @notice = :problem("Type {field.hint()}.")
    return false
  }

  @typed = none
  @change(setting.for_chest(@edited_chest()))
  true
}

pub fn App.toggle_essential(edit self) {
  item = @selected_item() else return
  @change(:essential(SetEssential { item, to: not @draft.after.pack.essential.has(item) }))
}

// Starts a wish for the selected item.
pub fn App.start_wish(edit self, typed: Str) {
  item = @selected_item() else return
  wish = Wish.start(@draft, @chest(), item, typed)
  if wish is none {
    @notice = :problem("No table of this chest has an entry for {item}.")
  }

  @set_wish(wish)
}

pub fn App.set_wish(edit self, take wish: Wish?) {
  if wish == @wish { return }
  @wish = wish
  @propose()
}

fn App.propose(edit self) {
  @proposal = if @wish is some(open) and open.propose(@draft, @scope) is some(found) {
    Frozen.of(found)
  } else {
    none
  }

  @list_effects()
}

fn App.list_effects(edit self) {
  listed = @proposal.map(proposal => @filter.narrow(proposal.side_effects)) else ListedEffects {}
  @listed_effects = Frozen.of(listed)
}

pub fn App.grant_wish(edit self) {
  setting = @proposal?.setting else return
  @set_wish(none)
  @change(:weight(setting))
  whose = setting.chest.map(chest => " for {chest} only") else ""
  @notice = :news("The weight of {setting.entry} in {setting.table} is now {setting.to}{whose}.")
}

// The selected chest's own value goes first. A shared setting is removed even if the pack has the
// same value, as it may after a mod's update.
pub fn App.reset_field(edit self) {
  field = @field()
  chest = if @is_own(field) { @chest_name() } else { @edited_chest() }
  if @draft.find(field, chest) is not none { @apply(@draft.without(field, chest)) }
}

pub fn App.undo(edit self) {
  earlier = @undo_steps.pop() else {
    @notice = :news("There's nothing to undo.")
    return
  }

  @draft = @draft.with_settings(earlier.value) catch _ { panic("these settings fitted before") }
}

fn App.change(edit self, setting: Setting) {
  chest = @chest_name()
  if setting != @draft.value(Field.set_by(setting), chest) {
    @apply(@draft.with_edit(setting, chest))
  }
}

fn App.apply(edit self, take changed: Draft) {
  @undo_steps.push(Frozen.of(@draft.settings))
  @draft = changed
}

pub fn App.is_unsaved(self) -> Bool {
  not @left_out.is_empty() or Set.of(@draft.settings) != @saved
}

spec fn App.leaves_out(self, setting: Setting) -> Bool {
  any other in @left_out { other.setting == setting }
}

spec fn App.holds(self, setting: Setting) -> Bool {
  @draft.settings.has(setting) or @leaves_out(setting)
}

// Returns true if both files were saved.
pub fn App.save(edit self) -> Bool { @save_over(@override_bytes) }

// Saves, unless the override file holds something other than `seen`.
pub fn App.save_over(edit self, take seen: List<u8>?) -> Bool {
  // A setting is dropped only by a save that succeeds, after the list that had it was closed.
  claim if (old @prompts).has_list() { saving.save never called }
  claim every setting: Setting {
    @holds(setting) == (old self).holds(setting) or (result and (old self).leaves_out(setting))
  }

  // The settings that were saved are still those in the form.
  claim if result { @draft.settings == old @draft.settings }

  // Whatever prompt a save brings up starts by ignoring keys.
  claim if @prompts.has_question() or (@prompts.has_list() and not (old @prompts).has_list()) {
    @prompts.pause == pause.begun
  }

  @prompts.close_question()
  @set_wish(none)  // It would cover the notice.
  if @prompts.has_list() {
    @notice = :problem("Not saved: check the settings that are left out, and save again.")
    return false
  }

  saving.save(@folder, @source.value, @draft, edit seen) catch e {
    match e {
      :pack_changed => @take_up_pack()
      :unusable(message) => @notice = :problem("Not saved: {message}.")
      :essentials_lost(items) => @notice = :essentials_lost(items)
      :changed_elsewhere(bytes) => @prompts.open(:replace_override(bytes))
      :failed(error) => {
        @notice = :problem("The save didn't finish: {error.unquoted()}")
        @override_bytes = seen
        if @is_unsaved() { @saved = none }
      }
    }

    return false
  }

  @override_bytes = seen
  @saved = Set.of(@draft.settings)
  @left_out = []
  @notice = :news("Saved override.json and comparison.txt.")
  true
}

// Lays the curator's settings over the pack as it is now. The override isn't read again, so the
// next save still notices if someone else has changed it.
fn App.take_up_pack(edit self) {
  proved require not @prompts.has_list()
  claim every setting: Setting { @holds(setting) == (old self).holds(setting) }

  // Just the settings that don't fit the new pack are left out, and their list is opened.
  claim if folder.read_pack returned _ {
    every setting: Setting {
      @leaves_out(setting) == (@holds(setting) and not @draft.can_take(setting))
    }
  }

  claim if folder.read_pack returned _ { @prompts.has_list() == not @left_out.is_empty() }

  (source, original) = folder.read_pack(@folder) catch e {
    @notice = :problem("Not saved: {e.message}.")
    return
  }

  selected = @selection()
  (draft, left_out) = original.with_fitting(all_settings(@draft, @left_out))
  @source = Frozen.of(source)
  @strays = find_strays(draft)
  @draft = draft
  @left_out = left_out
  @list_left_out()
  @undo_steps = []
  @select(selected)
  @notice = :problem("Not saved: the pack has changed. Check the odds, and save again.")
}

// What's selected in each panel, by names that outlast a change to the pack.
data Selection { chest: Name, row: Field, item: Name? }

fn App.selection(self) -> Selection {
  Selection {
    chest: @chest_name(),
    row: @rows[@row].nearest_field(@draft.after.pack, :weight),
    item: @selected_item(),
  }
}

// A panel goes back to its top if what it had selected is gone.
fn App.select(edit self, wanted: Selection) {
  forecast = copy @draft.after
  pack = forecast.pack
  @select_chest(pack.chests.find_where(chest => pack.tables[chest].name == wanted.chest) else 0)
  @select_row(@rows.find_where(row => row.nearest_field(pack, :weight) == wanted.row) else 0)
  @select_item(wanted.item)
}
