// The values that a curator can change.
import ./amount { Amount, parse_whole }
import ./definition { Definition, Entry, Name }
import ./mods { Change, SetCount, SetEssential, SetNothing, SetRolls, SetWeight, Setting }

pub type Field =
  | rolls(table: Name)
  | nothing(table: Name)
  | weight(table: Name, entry: Name)
  | count(table: Name, entry: Name)
  | essential(item: Name)

pub fn Field.set_by(setting: Setting) -> Field {
  match setting {
    :rolls(set) => :rolls(set.table)
    :nothing(set) => :nothing(set.table)
    :weight(set) => :weight(set.table, set.entry)
    :count(set) => :count(set.table, set.entry)
    :essential(set) => :essential(set.item)
  }
}

pub fn value_text(setting: Setting) -> Text {
  match setting {
    :rolls(set) => "{set.to}"
    :nothing(set) => "{set.to}"
    :weight(set) => "{set.to}"
    :count(set) => "{set.to}"
    :essential(set) => if set.to { "yes" } else { "no" }
  }
}

// The setting's field, and its chest if it's an own value.
pub fn setting_label(setting: Setting) -> Text {
  label = Field.set_by(setting).label()
  if setting.chest() is some(chest) { "{label} for {chest}" } else { label }
}

pub fn Field.label(self) -> Text {
  match self {
    :rolls(table) => "Rolls of {table}"
    :nothing(table) => "Weight of nothing in {table}"
    :weight(table, entry) => "Weight of {entry} in {table}"
    :count(table, entry) => "Count of {entry} in {table}"
    :essential(item) => "Essential mark on {item}"
  }
}

// What can be typed into the field.
pub fn Field.hint(self) -> Text {
  match self {
    :rolls(_) | :count(_, _) => "a whole number up to 4294967295, or a rising range such as 2-4"
    :nothing(_) | :weight(_, _) => "a whole number up to 4294967295"
    :essential(_) => panic("an essential mark isn't typed")
  }
}

// The field's value in a pack, which has to have that field.
pub fn Field.value_in(self, pack: Definition) -> Setting {
  match self {
    :rolls(table) => :rolls(SetRolls { table, to: pack.tables[table].rolls })
    :nothing(table) => :nothing(SetNothing { table, to: pack.tables[table].nothing })
    :weight(table, entry) =>
      :weight(SetWeight { table, entry, to: find(pack, table, entry).weight })
    :count(table, entry) => :count(SetCount { table, entry, to: find(pack, table, entry).count })
    :essential(item) => :essential(SetEssential { item, to: pack.essential.has(item) })
  }
}

// Reads a typed value, as `value_text` writes it.
pub fn Field.parse(self, text: Str) -> Setting? {
  match self {
    :rolls(table) => :rolls(SetRolls { table, to: try Amount.read(text) })
    :nothing(table) => :nothing(SetNothing { table, to: try parse_whole(text) })
    :weight(table, entry) => :weight(SetWeight { table, entry, to: try parse_whole(text) })
    :count(table, entry) => :count(SetCount { table, entry, to: try Amount.read(text) })
    :essential(_) => panic("an essential mark isn't typed")
  }
}

// What a mod's change did to this field, if anything.
pub fn Field.effect_of(self, change: Change) -> Text? {
  (table, entry): (Name?, Name?) = match self {
    :rolls(name) | :nothing(name) => (name, none)
    :weight(name, inner) | :count(name, inner) => (name, inner)
    :essential(_) => (none, none)
  }

  match change {
    :set(setting) if Field.set_by(setting) == self => "set {value_text(setting)}"
    :put_table(put) if table == put.table => "wrote the table"
    :add_entry(added) if table == added.table and entry == added.entry.name() => "added it"
    else => none
  }
}

fn find(pack: Definition, table: Name, entry: Name) -> Entry {
  found = pack.tables[table]
  found.entries[found.find_entry(entry) else panic("a field's entry is in the pack")]
}
