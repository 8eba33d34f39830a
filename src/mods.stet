// The changes that a mod makes to a pack.
import json { Json }
import ./amount { Amount }
import ./definition { Definition, Entry, Name, Table, Weight }

pub data Mod { changes: List<Change> }

pub type Change =
  | put_table(PutTable)  // Adds a table, or replaces it.
  | add_chest(AddChest)
  | add_entry(AddEntry)
  | remove_entry(RemoveEntry)
  | set(Setting)

pub data PutTable { table: Name, contents: Table }
pub data AddChest { table: Name }
pub data AddEntry { table: Name, entry: Entry }
pub data RemoveEntry { table: Name, entry: Name }

// A new value for one of the form's fields. If it has a `chest`, it's that chest's own value.
pub type Setting =
  | rolls(SetRolls)
  | nothing(SetNothing)
  | weight(SetWeight)
  | count(SetCount)
  | essential(SetEssential)

pub data SetRolls { table: Name, to: Amount, chest: Name? = none }
pub data SetNothing { table: Name, to: Weight, chest: Name? = none }
pub data SetWeight { table: Name, entry: Name, to: Weight, chest: Name? = none }
pub data SetCount { table: Name, entry: Name, to: Amount, chest: Name? = none }
pub data SetEssential { item: Name, to: Bool }

pub Mod is Json
pub Change is Json { tag = :member("op") }
pub Setting is Json { tag = :member("field") }
pub SetRolls is Json { null_is_none = false }
pub SetNothing is Json { null_is_none = false }
pub SetWeight is Json { null_is_none = false }
pub SetCount is Json { null_is_none = false }

pub fn Setting.chest(self) -> Name? {
  match self {
    :rolls(set) => set.chest
    :nothing(set) => set.chest
    :weight(set) => set.chest
    :count(set) => set.chest
    :essential(_) => none
  }
}

pub fn Setting.table(self) -> Name? {
  match self {
    :rolls(set) => set.table
    :nothing(set) => set.table
    :weight(set) => set.table
    :count(set) => set.table
    :essential(_) => none
  }
}

// That chest's own values among the settings, or with none the shared ones.
pub fn values_of(settings: [Setting], chest: Name?) -> List<Setting> {
  settings.filter(setting => setting.chest() == chest)
}

// The same value as that chest's own, or with none as the shared one. A mark is always pack-wide.
pub fn Setting.for_chest(self, chest: Name?) -> Setting {
  match self {
    :rolls(set) => :rolls(SetRolls { ..set, chest })
    :nothing(set) => :nothing(SetNothing { ..set, chest })
    :weight(set) => :weight(SetWeight { ..set, chest })
    :count(set) => :count(SetCount { ..set, chest })
    :essential(_) => self
  }
}

// Why a change doesn't fit the pack as earlier changes have left it.
pub type Misfit =
  | no_table(Name)
  | no_entry(table: Name, entry: Name)
  | entry_exists(table: Name, entry: Name)
  | count_of_call(table: Name, entry: Name)
  | chest_in_mod
  | not_a_chest(Name)
  | unreached(chest: Name, table: Name)

pub fn Misfit.message(self) -> Text {
  match self {
    :no_table(table) => "there's no table {table}"
    :no_entry(table, entry) => "table {table} has no entry {entry}"
    :entry_exists(table, entry) => "table {table} already has an entry {entry}"
    :count_of_call(table, entry) => "{entry} in {table} calls a table, so it can't have a count"
    :chest_in_mod => "only the override can give a chest its own value"
    :not_a_chest(name) => "{name} isn't a chest"
    :unreached(chest, table) => "{chest} doesn't reach {table}"
  }
}

pub fn parse(source: [u8]) -> Mod { json.decode_strict<Mod>(source) }

pub fn apply(edit pack: Definition, change: Change) {
  match change {
    :put_table(put) => pack.tables[put.table] = put.contents
    :add_chest(added) => pack.chests.push(added.table)
    :add_entry(added) => {
      edit table = pack.tables.get(added.table) else fail Misfit.no_table(added.table)
      name = added.entry.name()
      if table.find_entry(name) is not none { fail Misfit.entry_exists(added.table, name) }
      table.entries.push(added.entry)
    }
    :remove_entry(removed) => {
      at = position(pack, removed.table, removed.entry)
      _ = pack.tables[removed.table].entries.remove(at)
    }
    :set(setting) if setting.chest() is not none => fail Misfit.chest_in_mod
    :set(setting) => apply_setting(edit pack, setting)
  }
}

// A setting fits unless its table or entry is gone, or it's the count of an entry that calls a
// table.
pub spec fn fits(pack: Definition, setting: Setting) -> Bool {
  match setting {
    :rolls(set) => pack.tables.has(set.table)
    :nothing(set) => pack.tables.has(set.table)
    :weight(set) => entry_in(pack, set.table, set.entry) is not none
    :count(set) => entry_in(pack, set.table, set.entry) is some(entry) and entry.table is none
    :essential(_) => true
  }
}

spec fn entry_in(pack: Definition, table: Name, name: Name) -> Entry? {
  found = try pack.tables.get(table)
  found.entries[try found.find_entry(name)]
}

// Sets the field in the pack's table, whatever the setting's `chest` is.
pub fn apply_setting(edit pack: Definition, setting: Setting) {
  claim succeeds == fits(old pack, setting)

  // No setting decides whether another fits.
  claim every other: Setting { fits(pack, other) == fits(old pack, other) }

  match setting {
    :rolls(set) => {
      edit table = pack.tables.get(set.table) else fail Misfit.no_table(set.table)
      table.rolls = set.to
    }
    :nothing(set) => {
      edit table = pack.tables.get(set.table) else fail Misfit.no_table(set.table)
      table.nothing = set.to
    }
    :weight(set) => {
      at = position(pack, set.table, set.entry)
      pack.tables[set.table].entries[at].weight = set.to
    }
    :count(set) => {
      at = position(pack, set.table, set.entry)
      edit entry = pack.tables[set.table].entries[at]
      if entry.item is none { fail Misfit.count_of_call(set.table, set.entry) }
      entry.count = set.to
    }
    :essential(set) => {
      pack.essential.retain(item => item != set.item)
      if set.to { pack.essential.push(set.item) }
    }
  }
}

fn position(pack: Definition, table: Name, entry: Name) -> Size {
  found = pack.tables.get(table) else fail Misfit.no_table(table)
  found.find_entry(entry) else fail Misfit.no_entry(table, entry)
}
