// A pack as pack.json writes it. Its tables call each other by name, and nothing has checked those
// calls yet.
import json { Json }
import ./amount { Amount }

pub type Name = Text where is_name(it), "can't be blank or have control characters"
pub type Weight = u32

// An entry either gives `count` of an item, or makes all the rolls of another table.
pub data Entry {
  id: Name? = none,
  item: Name? = none,
  table: Name? = none,
  weight: Weight = 1,
  count: Amount = amount.one,
}
  where (item is none) != (table is none), "needs either an item or a table",
    table is none or count == amount.one, "calls a table, so it can't have a count"

// `nothing` is the weight of a roll that gives nothing.
pub data Table { rolls: Amount = amount.one, nothing: Weight = 0, entries: List<Entry> = [] }

pub data Definition {
  name: Name,
  mods: List<Name> = [],  // in the order that they apply
  chests: List<Name>,     // the tables that players open
  essential: List<Name> = [],
  tables: Map<Name, Table>,
}

pub Definition is Json

fn is_name(text: Str) -> Bool {
  not text.is_blank() and not text.chars.any(char => char.is_unsafe_to_print())
}

pub fn parse(source: [u8]) -> Definition { json.decode_strict<Definition>(source) }

// What mods call the entry. No two entries of a table may have the same name.
pub fn Entry.name(self) -> Name {
  @id else @item else @table else panic("an entry has an item or a table")
}

pub fn Table.find_entry(self, name: Str) -> Size? {
  @entries.find_where(entry => entry.name() == name)
}
