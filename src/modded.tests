// Generated packs like those that curators have, with rare items, large weights and several mods on
// one table.
import json
import random { Rng }
import ./amount { Amount }
import ./definition { Definition, Entry, Name, Table, Weight }
import ./mods { AddChest, AddEntry, Change, Mod, PutTable, RemoveEntry }
import ./mods { SetCount, SetEssential, SetNothing, SetRolls, SetWeight, Setting }

pub const item_names: List<Name> = ["i0", "i1", "i2", "i3", "i4"]

// A table only calls those that are before it here. The last is left for a mod to add.
const table_names: List<Name> = ["gems", "tools", "relics", "cave", "vault", "wreck"]

pub type Modded {
  pub rng: Rng,
  pub readonly files: Map<Text, List<u8>> = Map(),  // of a disk, with the pack in "pack"

  // What the changes so far should have made. It's kept without the help of `mods.apply`.
  pub readonly expected: Definition,
  entries_made: Int = 0,
}

pub fn Modded.new(seed: u64) -> Modded {
  var made = Modded {
    rng: random.new(seed),
    expected: Definition {
      name: "Modded",
      mods: ["north", "east", "south"],
      chests: ["vault", "relics", "cave"],
      tables: Map(),
    },
  }

  for name in made.rng.sample(table_names[..5], 5) { _ = made.put_table(name) }
  made.files["pack/pack.json"] = json.encode(made.expected).into_bytes()

  // Every mod changes this table, and two more that it picks.
  popular = made.any_table()
  for name in copy made.expected.mods {
    var changes = List<Change>()
    for table in [popular, made.any_table(), made.any_table()] { changes.push(made.change(table)) }
    if name == "east" {
      changes.push(made.put_table("wreck"))
      changes.push(:add_chest(AddChest { table: "wreck" }))
      made.expected.chests.push("wreck")
    }

    made.files["pack/mods/{name}.json"] = json.encode(Mod { changes }).into_bytes()
  }

  made
}

pub fn Modded.pick<T: Copy>(edit self, choices: [T]) -> T {
  @rng.choice(choices) else panic("there's something to pick")
}

pub fn Modded.any_table(edit self) -> Name { @pick(@expected.tables.keys()) }

pub fn Modded.any_weight(edit self) -> Weight {
  match @rng.below(12) {
    0 => 0
    1 => u32.max_value()
    2 | 3 => u32(@rng.below(1 << (10 + @rng.below(23))))
    else => u32(1 + @rng.below(100))
  }
}

// Gives one of the table's fields a new value, or marks or unmarks an item.
pub fn Modded.set_field(edit self, name: Name) -> Setting {
  (weight, range, kind) = (@any_weight(), @any_amount(), @rng.below(8))
  if kind == 0 {
    item = @pick(item_names)
    marked = @expected.essential.find(item)
    if marked is some(at) {
      _ = @expected.essential.remove(at)
    } else {
      @expected.essential.push(item)
    }

    return :essential(SetEssential { item, to: marked is none })
  }

  edit table = @expected.tables[name]
  edit entry = table.entries[@rng.below(table.entries.size)]
  match kind {
    1 => {
      table.rolls = range
      :rolls(SetRolls { table: name, to: range })
    }
    2 => {
      table.nothing = weight
      :nothing(SetNothing { table: name, to: weight })
    }
    3 | 4 if entry.item is not none => {
      entry.count = range
      :count(SetCount { table: name, entry: entry.name(), to: range })
    }
    else => {
      entry.weight = weight
      :weight(SetWeight { table: name, entry: entry.name(), to: weight })
    }
  }
}

fn Modded.change(edit self, table: Name) -> Change {
  size = @expected.tables[table].entries.size
  match @rng.below(8) {
    0 => @put_table(table)
    1 | 2 => :add_entry(AddEntry { table, entry: @add_entry(table) })
    3 if size > 1 => {
      removed = @expected.tables[table].entries.remove(@rng.below(size))
      :remove_entry(RemoveEntry { table, entry: removed.name() })
    }
    else => :set(@set_field(table))
  }
}

fn Modded.put_table(edit self, table: Name) -> Change {
  nothing = if @rng.chance(0.5) { @any_weight() } else { 0 }
  rolls = @any_amount()
  @expected.tables[table] = Table { rolls, nothing }
  for _ in 0..=@rng.below(5) { _ = @add_entry(table) }
  :put_table(PutTable { table, contents: @expected.tables[table] })
}

fn Modded.add_entry(edit self, table: Name) -> Entry {
  callable = table_names[..table_names.find(table) else panic("{table} isn't a table's name")]
  weight = @any_weight()
  var entry = if @rng.chance(0.5) and not callable.is_empty() {
    Entry { table: @pick(callable), weight }
  } else {
    Entry { item: @pick(item_names), weight, count: @any_amount() }
  }

  @entries_made += 1
  if @expected.tables[table].find_entry(entry.name()) is not none { entry.id = "e{@entries_made}" }
  @expected.tables[table].entries.push(entry)
  entry
}

pub fn Modded.any_amount(edit self) -> Amount {
  least = @pick([0, 1, 1, 1, 1, 2, 3, 6])
  Amount { least: u32(least), most: u32(least + @pick([0, 0, 1, 2, 5])) }
}
