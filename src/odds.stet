// Each item's chance and average quantity, once nested tables are combined.
import ./amount { Amount }
import ./chance { Chance, at_least_once }
import ./definition { Name, Weight }
import ./fraction { Fraction, blend }
import ./pack { Pack, Place, Table, TableId }
import ./roll { Roll }

// `chance` is that of finding at least one.
pub data Odds { chance: Chance, average: Fraction }

const no_odds = Odds { chance: Fraction(0), average: Fraction(0) }

// A pack, and for each of its tables the odds of every item that's listed in it or below it.
pub type Forecast { pub readonly pack: Pack, by_table: List<Frozen<Map<Name, Odds>>> }

pub fn Forecast.new(take pack: Pack) -> Forecast uses nothing {
  var by_table = List<Frozen<Map<Name, Odds>>>()
  for table in pack.tables {
    by_table.push(Frozen.of(table_odds(table, listed_items(table, by_table), by_table)))
  }

  Forecast { pack, by_table }
}

// The same as `Forecast(pack)`, but it reuses the odds that no change reaches. The pack may differ
// from this forecast's only in its fields' values.
pub fn Forecast.revised(self, take pack: Pack) -> Forecast uses nothing {
  var by_table = copy @by_table, moved = List<Set<Name>>()  // the items to redo, for each table
  for id, table in pack.tables {
    var items = if table == @pack.tables[id] { Set<Name>() } else { Set.of(by_table[id].keys()) }
    for entry in table.entries {
      if entry.prize is :call(called) { items.add_all(moved[called]) }
    }

    if not items.is_empty() {
      redone = table_odds(table, items, by_table)
      by_table[id].edit_value(known => for item, odds in redone { known[item] = odds })
    }

    moved.push(items)
  }

  Forecast { pack, by_table }
}

// The items that are listed in the table or below it, even with no chance.
pub fn Forecast.items(self, table: TableId) -> List<Name> { @by_table[table].keys().sorted() }

pub fn Forecast.odds(self, table: TableId, item: Name) -> read Odds {
  @by_table[table].get(item) else no_odds
}

pub fn Forecast.lists(self, table: TableId, item: Name) -> Bool { @by_table[table].has(item) }

// What the item's chance in the chest would be, if the entry at `place` had this weight.
pub fn Forecast.chance_if(self, chest: TableId, item: Name, place: Place, weight: Weight) -> Chance
    uses nothing {
  var changed = Map<TableId, Odds>()
  for id in reverse @pack.tables_under(chest) {
    calls_changed =
      @pack.tables[id].entries.any(entry => entry.prize is :call(called) and changed.has(called))
    if id != place.table and not calls_changed { continue }

    var table = copy @pack.tables[id]
    if id == place.table { table.entries[place.entry].weight = weight }
    odds = item_odds(
      table,
      Roll(table),
      item,
      called => changed.get(called) else @by_table[called].get(item),
    )
    changed[id] = odds
  }

  (changed.get(chest) else @odds(chest, item)).chance
}

// `earlier` covers each table that this one calls.
fn listed_items(table: Table, earlier: [Frozen<Map<Name, Odds>>]) -> Set<Name> {
  var items = Set<Name>()
  for entry in table.entries {
    match entry.prize {
      :item(item, _) => items.add(item)
      :call(called) => items.extend(earlier[called].keys())
    }
  }

  items
}

fn table_odds(
  table: Table,
  items: Set<Name>,
  earlier: [Frozen<Map<Name, Odds>>],
) -> Map<Name, Odds> {
  roll = Roll(table)
  Map.of(
    items.keys(),
    item => (item, item_odds(table, roll, item, called => earlier[called].get(item))),
  )
}

fn item_odds(table: Table, roll: Roll, item: Name, odds_in: fn(TableId) -> Odds?) -> Odds {
  // The odds of one roll, if it's known to pick one of the entries that can give the item.
  var picked = no_odds, share = 0
  for at, entry in table.entries {
    odds = match entry.prize {
      :item(name, count) => if name == item { count_odds(count) } else { continue }
      :call(called) => odds_in(called) else continue
    }

    if roll.shares[at] == 0 { continue }
    picked = blend_odds(picked, share, odds, roll.shares[at])
    share += roll.shares[at]
  }

  one_roll = blend_odds(picked, share, no_odds, roll.out_of - share)
  Odds {
    chance: at_least_once(one_roll.chance, table.rolls),
    average: one_roll.average.times(table.rolls.average()),
  }
}

// A count that comes up 0 isn't a find.
fn count_odds(count: Amount) -> Odds {
  chance = if count.least > 0 { Fraction(1) } else { Fraction(count.most, count.choices()) }
  Odds { chance, average: count.average() }
}

fn blend_odds(a: Odds, a_weight: Int, b: Odds, b_weight: Int) -> Odds {
  Odds {
    chance: blend(a.chance, a_weight, b.chance, b_weight),
    average: blend(a.average, a_weight, b.average, b_weight),
  }
}
