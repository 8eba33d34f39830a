// Each item's chance and average quantity, once nested tables are combined.
import ./amount { Amount }
import ./chance { Chance, at_least_once }
import ./definition { Name, Weight }
import ./essentials { can_give, is_obtainable }
import ./fraction { Fraction, blend }
import ./pack { Entry, Pack, Place, Table, TableId, calls_stay_in_reach, reaches }
import ./roll { Roll }

part proofs/odds

// `chance` is that of finding at least one.
pub data Odds { chance: Chance, average: Fraction }

const no_odds = Odds { chance: Fraction(0), average: Fraction(0) }

type ByItem = Frozen<Map<Name, Odds>>

// A pack, and for each of its tables the odds of every item that's listed in it or below it.
pub type Forecast {
  pub readonly pack: Pack,
  by_table: List<ByItem>,  // with the shared values, which is how other chests call a table
  own: List<ByItem>,  // what replaces those when the table is opened as a chest with own values
}
  claim @by_table.size == @pack.tables.size and @own.size == @pack.tables.size
  claim every id in 0..@by_table.size { has_true_ends(@by_table[id].value, @pack.tables, id) }
  claim every id in 0..@own.size { completes(@own[id].value, @by_table[id].value, @pack, id) }
  claim every id in 0..@own.size { @pack.own.has(id) or @own[id].is_empty() }

// The table always makes a roll, and whatever that picks gives at least one of the item.
pub spec fn always_gives(tables: [Table], id: Int, item: Name) -> Bool {
  decreases id

  0 <= id < tables.size
    and tables[id].rolls.least > 0
    and tables[id].nothing == 0
    and (any entry in tables[id].entries { entry.weight > 0 })
    and every entry in tables[id].entries {
      entry.weight == 0 or match entry.prize {
        :item(name, count) => name == item and count.least > 0
        :call(called) => called < id and always_gives(tables, called, item)
      }
    }
}

pub fn Forecast.new(take pack: Pack) -> Forecast uses nothing {
  claim identical(result.pack, pack)

  var by_table = List<ByItem>()
  for id, table in pack.tables {
    invariant by_table.size == id
    invariant every done in 0..id { has_true_ends(by_table[done].value, pack.tables, done) }

    proof earlier_odds_suffice(pack, id, by_table)
    by_table.push(Frozen.of(table_odds(table, listed_items(table, by_table), by_table)))
  }

  own = List.filled_by(by_table.size, id => own_odds(pack, id, by_table))
  Forecast { pack, by_table, own }
}

// The same as `Forecast(pack)`, but it reuses the odds that no change reaches. The pack may differ
// from this forecast's only in its fields' values.
pub fn Forecast.revised(self, take pack: Pack) -> Forecast uses nothing {
  require pack.tables.size == @pack.tables.size
  claim identical(result.pack, pack) and result.lists_all_of(self)

  // Besides the shared values, a chest's odds depend on no own values but its own.
  claim every chest in @pack.chests {
    if pack.has_values_of(@pack, chest) { result.has_odds_of(self, chest) }
  }

  var by_table = List<ByItem>(), moved = List<Set<Name>>()  // the items to redo, for each table
  for id in 0..pack.tables.size {
    invariant every done in 0..id { has_true_ends(by_table[done].value, pack.tables, done) }

    invariant if pack.tables == @pack.tables {
      every items in moved { items.is_empty() }
    }

    // This is why the other items' odds can be reused.
    invariant every done in 0..id {
      differs_only_in(by_table[done], @by_table[done], moved[done])
    }

    table = pack.tables[id]
    items = items_to_redo(@pack, @by_table, id, table, by_table, moved)
    proof earlier_odds_suffice(pack, id, by_table)
    by_item = updated(@by_table[id], table_odds(table, items, by_table))
    by_table.push(by_item)
    moved.push(items)
  }

  own = List.filled_by(by_table.size, id => @revised_own(pack, id, by_table, moved[id]))
  Forecast { pack, by_table, own }
}

// The same as `own_odds`, but it reuses this forecast's if no change reaches the chest. `moved` has
// the items whose shared odds in it were redone.
fn Forecast.revised_own(
  self,
  pack: Pack,
  chest: TableId,
  shared: [ByItem],
  moved: Set<Name>,
) -> ByItem {
  proved require are_true_odds(shared, pack.tables) and chest < shared.size == @by_table.size
  proved require differs_only_in(shared[chest], @by_table[chest], moved)
  claim completes(result.value, shared[chest].value, pack, chest)
  claim pack.own.has(chest) or result.is_empty()
  claim if pack.has_values_of(@pack, chest) and moved.is_empty() {
    every item: Name { result.get(item) == @own[chest].get(item) }
  }

  prove if pack.has_values_of(@pack, chest) { has_same_tables(pack, @pack, chest) }
  can_reuse = pack.own.has(chest) and moved.is_empty() and rolls_alike(pack, @pack, chest)
  if can_reuse { @own[chest] } else { own_odds(pack, chest, shared) }
}

// Whether opening the chest rolls just the same tables in both packs.
fn rolls_alike(pack: Pack, other: Pack, chest: TableId) -> Bool {
  proved require chest < pack.tables.size and other.tables.size == pack.tables.size
  claim result == has_same_tables(pack, other, chest)
  claim if result {
    gives_alike(pack.tables_for(chest), other.tables_for(chest), chest)
  }

  for id, is_reached in pack.reach(chest) {
    if is_reached and pack.table(chest, id) != other.table(chest, id) { return false }
  }

  proof same_tables_give_alike(pack, other, chest, chest)
  true
}

// The odds in the chest of the items that its own values may move. Those of the tables below it
// aren't kept, since they'd take many times the memory of the whole pack's.
fn own_odds(pack: Pack, chest: TableId, shared: [ByItem]) -> ByItem {
  proved require are_true_odds(shared, pack.tables) and chest < shared.size
  claim completes(result.value, shared[chest].value, pack, chest)
  claim pack.own.has(chest) or result.is_empty()

  if not pack.own.has(chest) { return Frozen.of(Map()) }

  is_reached = pack.reach(chest)
  var by_table = List<ByItem>(), moved = List<Set<Name>>()
  for id in 0..chest {
    invariant by_table.size == id and moved.size == id
    invariant every done in 0..id { differs_only_in(by_table[done], shared[done], moved[done]) }
    invariant every done in 0..id {
      if reaches(pack.tables, chest, done) {
        has_true_ends(by_table[done].value, pack.tables_for(chest), done)
      }
    }

    if not is_reached[id] {
      by_table.push(shared[id])
      moved.push(Set())
      continue
    }

    table = pack.table(chest, id)
    items = items_to_redo(pack, shared, id, table, by_table, moved)
    proof reached_odds_suffice(pack, chest, id, by_table)
    by_table.push(updated(shared[id], table_odds(table, items, by_table)))
    moved.push(items)
  }

  table = pack.table(chest, chest)
  items = items_to_redo(pack, shared, chest, table, by_table, moved)
  proof reached_odds_suffice(pack, chest, chest, by_table)
  if items.any(item => not shared[chest].has(item)) { panic("own values add no items") }
  Frozen.of(table_odds(table, items, by_table))
}

// The items whose odds may move when the pack's table at `id` becomes `table`. `known` has the
// pack's odds.
fn items_to_redo(
  pack: Pack,
  known: [ByItem],
  id: TableId,
  table: Table,
  earlier: [ByItem],
  moved: [Set<Name>],
) -> Set<Name> {
  proved require are_true_odds(known, pack.tables)
  proved require id < known.size and earlier.size == id and moved.size == id
  proved require every done in 0..id { differs_only_in(earlier[done], known[done], moved[done]) }

  claim every item: Name {
    result.has(item) or follows_entries(known[id].get(item), table, item, earlier)
  }

  claim if table == pack.tables[id] and (every items in moved { items.is_empty() }) {
    result.is_empty()
  }

  if table != pack.tables[id] {
    return listed_items(table, earlier).union(Set.of(known[id].keys()))
  }

  var items = Set<Name>()
  for at, entry in table.entries {
    invariant every item: Name {
      items.has(item)
        or every done in 0..at { calls_alike(table.entries[done], item, earlier, known) }
    }

    if entry.prize is :call(called) { items.add_all(moved[called]) }
  }

  // The other items' old odds followed from those of the called tables, which haven't moved.
  proof earlier_odds_suffice(pack, id, known)

  items
}

fn updated(take by_item: ByItem, redone: Map<Name, Odds>) -> ByItem {
  claim every item: Name {
    result.get(item) == (redone.get(item) else (old by_item).get(item))
  }

  if not redone.is_empty() {
    by_item.edit_value(known => for item, odds in redone { known[item] = odds })
  }

  by_item
}

// The items that are listed in the table or below it, even with no chance.
pub fn Forecast.items(self, table: TableId) -> List<Name> {
  claim every item: Name { result.has(item) == (@listed_odds(table, item) is not none) }

  @by_table[table].keys().sorted()
}

// The item's odds when the table is opened as a chest, with any own values that it has.
pub fn Forecast.odds(self, table: TableId, item: Name) -> read Odds {
  claim result.chance == @chance(table, item)

  // Only an impossible find has a chance of 0, and only a certain one has a chance of 1.
  claim result.chance.is_zero() == not can_give(@pack.tables_for(table), table, item)
  claim result.chance.is_one() == always_gives(@pack.tables_for(table), table, item)

  if @own[table].get(item) is some(odds) { return odds }
  @by_table[table].get(item) else no_odds
}

pub spec fn Forecast.listed_odds(self, table: TableId, item: Name) -> Odds? {
  claim (result is none) == (odds_in(@by_table, table, item) is none)

  odds_in(@own, table, item) else odds_in(@by_table, table, item)
}

pub spec fn Forecast.chance(self, table: TableId, item: Name) -> Fraction {
  (@listed_odds(table, item) else no_odds).chance
}

pub spec fn Forecast.lists_all_of(self, other: Forecast) -> Bool {
  claim every table: TableId {
    every item: Name {
      if result and other.listed_odds(table, item) is not none {
        @listed_odds(table, item) is not none
      }
    }
  }

  @by_table.size == other.by_table.size
    and every id in 0..@by_table.size { has_items_of(@by_table[id], other.by_table[id]) }
}

pub spec fn Forecast.has_odds_of(self, other: Forecast, chest: TableId) -> Bool {
  opaque

  every item: Name { @listed_odds(chest, item) == other.listed_odds(chest, item) }
}

pub spec fn Forecast.has_no_chance(self, item: Name) -> Bool {
  claim result == not is_obtainable(@pack, item)

  every chest in @pack.chests { @chance(chest, item).is_zero() }
}

pub fn Forecast.lists(self, table: TableId, item: Name) -> Bool { @by_table[table].has(item) }

// What the item's chance in the chest would be, if the entry at `place` had this weight for that
// chest.
pub fn Forecast.chance_if(self, chest: TableId, item: Name, place: Place, weight: Weight) -> Chance
    uses nothing {
  var by_table = copy @by_table, changed = Set<TableId>()
  for id in reverse @pack.tables_under(chest) {
    calls_changed =
      @pack.tables[id].entries.any(entry => entry.prize is :call(called) and changed.has(called))
    is_own = @pack.own.get(chest) is some(versions) and versions.has(id) and @lists(id, item)
    if id != place.table and not calls_changed and not is_own { continue }

    var table = copy @pack.table(chest, id)
    if id == place.table { table.entries[place.entry].weight = weight }
    by_table[id] = Frozen.of(table_odds(table, Set.of([item]), by_table))
    changed.add(id)
  }

  (by_table[chest].get(item) else no_odds).chance
}

// `earlier` covers each table that this one calls.
fn listed_items(table: Table, earlier: [ByItem]) -> Set<Name> {
  claim every item: Name {
    if not result.has(item) {
      every entry in table.entries { not may_give(entry, item, earlier) }
    }
  }

  var items = Set<Name>()
  for entry in table.entries {
    match entry.prize {
      :item(item, _) => items.add(item)
      :call(called) => items.extend(earlier[called].keys())
    }
  }

  items
}

fn table_odds(table: Table, items: Set<Name>, earlier: [ByItem]) -> Map<Name, Odds> {
  claim every item: Name {
    if items.has(item) {
      result.has(item) and follows_entries(result.get(item), table, item, earlier)
    } else {
      not result.has(item)
    }
  }

  roll = Roll(table)
  Map.of(items.keys(), item => (item, item_odds(table, roll, item, earlier)))
}

fn item_odds(table: Table, roll: Roll, item: Name, earlier: [ByItem]) -> Odds {
  proved require roll.is_of(table)
  claim follows_entries(result, table, item, earlier)

  // The odds of one roll, if it's known to pick one of the entries that can give the item.
  var picked = no_odds, share = 0
  for at, entry in table.entries {
    invariant 0 <= share <= roll.shares[..at].sum()
    invariant if share == 0 { picked.chance.is_zero() }
    invariant if share > 0 {
      any done in 0..at { table.entries[done].weight > 0 }
    }

    invariant picked.chance.is_zero()
      == every done in 0..at { not may_give(table.entries[done], item, earlier) }
    invariant (share == roll.shares[..at].sum() and (share == 0 or picked.chance.is_one()))
      == every done in 0..at { never_misses(table.entries[done], item, earlier) }

    odds = match entry.prize {
      :item(name, count) => if name == item { count_odds(count) } else { continue }
      :call(called) => earlier[called].get(item) else continue
    }

    if roll.shares[at] == 0 { continue }
    picked = blend_odds(picked, share, odds, roll.shares[at])
    share += roll.shares[at]
  }

  one_roll = blend_odds(picked, share, no_odds, roll.out_of - share)
  Odds {
    chance: at_least_once(one_roll.chance, table.rolls),
    average: one_roll.average.times(table.rolls.average()),
  }
}

// A count that comes up 0 isn't a find.
fn count_odds(count: Amount) -> Odds {
  claim is_possible(result) == (count.most > 0) and is_certain(result) == (count.least > 0)

  chance = if count.least > 0 { Fraction(1) } else { Fraction(count.most, count.choices()) }
  Odds { chance, average: count.average() }
}

fn blend_odds(a: Odds, a_weight: Int, b: Odds, b_weight: Int) -> Odds {
  Odds {
    chance: blend(a.chance, a_weight, b.chance, b_weight),
    average: blend(a.average, a_weight, b.average, b_weight),
  }
}
