// Packs that are one long chain of tables, in which rounding has the most room to grow.
import ./amount { Amount }
import ./definition { Definition, Entry, Name, Table, Weight }

pub data Level { rolls: Amount = amount.one, weight: Weight = 1, nothing: Weight = 0 }

// The first level, t0, gives a gem. Each of the others calls the one before, and the last is the
// chest.
pub fn stacked(levels: [Level]) -> Definition {
  var tables = Map<Name, Table>()
  for at, level in levels {
    entry = if at == 0 {
      Entry { item: "gem", weight: level.weight }
    } else {
      Entry { table: "t{at - 1}", weight: level.weight }
    }

    tables["t{at}"] = Table { rolls: level.rolls, nothing: level.nothing, entries: [entry] }
  }

  Definition { name: "Tower", chests: ["t{levels.size - 1}"], tables }
}
