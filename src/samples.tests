// Packs for the other tests.
import ./amount { Amount }
import ./definition { Definition, Entry, Name, Table }
import ./draft { Draft }
import ./field { Field }
import ./mods { Setting }
import ./pack { Pack }

// The arguments are the insides of the JSON fields that they're named after.
pub fn define(tables: Str, chests: Str = `"chest"`, essential: Str = "") -> Definition {
  text = `{"name": "Test", "chests": [`
    + chests
    + `], "essential": [`
    + essential
    + `], "tables": {`
    + tables
    + "}}"
  definition.parse(text)
}

pub fn linked(tables: Str, chests: Str = `"chest"`, essential: Str = "") -> Pack {
  pack.link(define(tables, chests, essential))
}

// Sets the shared value, and leaves every own value as it is.
pub fn typed(draft: Draft, field: Field, text: Str) -> Draft {
  draft.with_edit(field.parse(text) else panic("{text} isn't a value"), selected: none)
}

pub fn own(chest: Name, field: Field, text: Str) -> Setting {
  (field.parse(text) else panic("{text} isn't a value")).for_chest(chest)
}

pub type Tiny = u32 where it <= 2
pub data EntrySketch { is_call: Bool, target: Tiny, weight: Tiny, count: (Tiny, Tiny) }
pub data TableSketch { rolls: (Tiny, Tiny), nothing: Tiny, entries: [EntrySketch; 3] }

// What a test generates to get a small pack.
pub data Sketch { tables: [TableSketch; 3] }

pub const sketch_items: List<Name> = ["i0", "i1", "i2"]

// Generated numbers lean toward 0, which would leave most tables giving nothing.
fn lively(number: Tiny) -> u32 { (number + 1) % 3 }

fn amount_between(ends: (Tiny, Tiny)) -> Amount {
  (a, b) = (lively(ends.0), lively(ends.1))
  Amount { least: min(a, b), most: max(a, b) }
}

// Its tables are t0, t1 and t2, each of which may call the earlier ones. The last two are chests.
pub fn Sketch.definition(self) -> Definition {
  var tables = Map<Name, Table>()
  for number, table in @tables {
    var entries = List<Entry>()
    for at, entry in table.entries {
      weight = lively(entry.weight)
      entries.push(
        if entry.is_call and number > 0 {
          Entry { id: "e{at}", table: "t{entry.target % number}", weight }
        } else {
          Entry { id: "e{at}", item: "i{entry.target}", weight, count: amount_between(entry.count) }
        }
      )
    }

    tables["t{number}"] = Table {
      rolls: amount_between(table.rolls),
      nothing: table.nothing,
      entries,
    }
  }

  Definition { name: "Sketch", chests: ["t2", "t1"], tables }
}
