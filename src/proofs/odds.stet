// Why a chance is 0 just if a find is impossible, and 1 just if it's certain.
part of odds

// An item that has no odds can't be found.
spec fn is_possible(odds: Odds?) -> Bool { odds is some(known) and not known.chance.is_zero() }
spec fn is_certain(odds: Odds?) -> Bool { odds is some(known) and known.chance.is_one() }

// A chance is 0 just if the find is impossible, and 1 just if it's certain.
spec fn is_true_at_ends(odds: Odds?, tables: [Table], id: Int, item: Name) -> Bool {
  is_possible(odds) == can_give(tables, id, item)
    and is_certain(odds) == always_gives(tables, id, item)
}

spec fn has_true_ends(by_item: Map<Name, Odds>, tables: [Table], id: Int) -> Bool {
  every item: Name { is_true_at_ends(by_item.get(item), tables, id, item) }
}

spec fn odds_in(earlier: [ByItem], called: TableId, item: Name) -> Odds? {
  if called < earlier.size { earlier[called].get(item) } else { none }
}

spec fn may_give(entry: Entry, item: Name, earlier: [ByItem]) -> Bool {
  entry.weight > 0 and match entry.prize {
    :item(name, count) => name == item and count.most > 0
    :call(called) => is_possible(odds_in(earlier, called, item))
  }
}

spec fn never_misses(entry: Entry, item: Name, earlier: [ByItem]) -> Bool {
  entry.weight == 0 or match entry.prize {
    :item(name, count) => name == item and count.least > 0
    :call(called) => is_certain(odds_in(earlier, called, item))
  }
}

spec fn table_may_give(table: Table, item: Name, earlier: [ByItem]) -> Bool {
  table.rolls.most > 0 and any entry in table.entries { may_give(entry, item, earlier) }
}

spec fn table_never_misses(table: Table, item: Name, earlier: [ByItem]) -> Bool {
  table.rolls.least > 0
    and table.nothing == 0
    and (any entry in table.entries { entry.weight > 0 })
    and every entry in table.entries { never_misses(entry, item, earlier) }
}

// The chance is 0 or 1 just when the table's entries, and the odds of those it calls, make it so.
spec fn follows_entries(odds: Odds?, table: Table, item: Name, earlier: [ByItem]) -> Bool {
  is_possible(odds) == table_may_give(table, item, earlier)
    and is_certain(odds) == table_never_misses(table, item, earlier)
}

// If the earlier tables' odds are true, then following them is the same as following the calls.
proof fn earlier_odds_suffice(pack: Pack, id: TableId, earlier: [ByItem]) {
  require id < pack.tables.size, id <= earlier.size
  require every done in 0..id { has_true_ends(earlier[done].value, pack.tables, done) }
  claim every item: Name {
    table_may_give(pack.tables[id], item, earlier) == can_give(pack.tables, id, item)
  }

  claim every item: Name {
    table_never_misses(pack.tables[id], item, earlier) == always_gives(pack.tables, id, item)
  }
}

spec fn differs_only_in(now: ByItem, was: ByItem, items: Set<Name>) -> Bool {
  every item: Name { items.has(item) or now.get(item) == was.get(item) }
}

spec fn calls_alike(entry: Entry, item: Name, now: [ByItem], was: [ByItem]) -> Bool {
  if entry.prize is :call(called) { odds_in(now, called, item) == odds_in(was, called, item) }
}

spec fn has_items_of(now: ByItem, was: ByItem) -> Bool {
  every item: Name { now.has(item) or not was.has(item) }
}

spec fn are_true_odds(by_table: [ByItem], tables: [Table]) -> Bool {
  by_table.size == tables.size
    and every id in 0..by_table.size { has_true_ends(by_table[id].value, tables, id) }
}

// Laid over the shared odds, these add no item, and are true of the tables as the chest rolls them.
spec fn completes(
  own: Map<Name, Odds>,
  shared: Map<Name, Odds>,
  pack: Pack,
  chest: TableId,
) -> Bool {
  every item: Name {
    (shared.has(item) or not own.has(item))
      and is_true_at_ends(own.get(item) else shared.get(item), pack.tables_for(chest), chest, item)
  }
}

// For a table that a chest reaches, only the odds of the others that it reaches have to be true.
proof fn reached_odds_suffice(pack: Pack, chest: TableId, id: TableId, earlier: [ByItem]) {
  require reaches(pack.tables, chest, id), id <= earlier.size
  require every done in 0..id {
    if reaches(pack.tables, chest, done) {
      has_true_ends(earlier[done].value, pack.tables_for(chest), done)
    }
  }

  spec tables = pack.tables_for(chest)
  claim every item: Name {
    table_may_give(tables[id], item, earlier) == can_give(tables, id, item)
  }

  claim every item: Name {
    table_never_misses(tables[id], item, earlier) == always_gives(tables, id, item)
  }

  calls_stay_in_reach(pack, chest, id)
}

spec fn has_same_tables(pack: Pack, other: Pack, chest: TableId) -> Bool {
  chest < pack.tables.size and other.tables.size == pack.tables.size and every id in 0..chest + 1 {
    if reaches(pack.tables, chest, id) { pack.tables_for(chest)[id] == other.tables_for(chest)[id] }
  }
}

spec fn gives_alike(a: [Table], b: [Table], id: Int) -> Bool {
  every item: Name {
    can_give(a, id, item) == can_give(b, id, item)
      and always_gives(a, id, item) == always_gives(b, id, item)
  }
}

// What a chest can give doesn't depend on the tables that it doesn't reach.
proof fn same_tables_give_alike(pack: Pack, other: Pack, chest: TableId, id: TableId) {
  require has_same_tables(pack, other, chest), reaches(pack.tables, chest, id)
  decreases id
  claim gives_alike(pack.tables_for(chest), other.tables_for(chest), id)

  calls_stay_in_reach(pack, chest, id)
  prove every called in 0..id {
    if reaches(pack.tables, chest, called) {
      gives_alike(pack.tables_for(chest), other.tables_for(chest), called)
    }
  } by {
    if reaches(pack.tables, chest, called) { same_tables_give_alike(pack, other, chest, called) }
  }
}
