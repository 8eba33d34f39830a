// Whether the items that are marked essential can still be found.
import ./definition { Name }
import ./odds { Forecast }
import ./pack { Pack, Table }

pub spec fn keeps_essentials(pack: Pack) -> Bool {
  every item in pack.essential { is_obtainable(pack, item) }
}

pub spec fn is_obtainable(pack: Pack, item: Name) -> Bool {
  any chest in pack.chests { can_give(pack.tables_for(chest), chest, item) }
}

// The table can make a roll, and that roll can pick an entry that gives at least one of the item.
pub spec fn can_give(tables: [Table], id: Int, item: Name) -> Bool {
  decreases id

  0 <= id < tables.size and tables[id].rolls.most > 0 and any entry in tables[id].entries {
    entry.weight > 0 and match entry.prize {
      :item(name, count) => name == item and count.most > 0
      :call(called) => called < id and can_give(tables, called, item)
    }
  }
}

// The essential items that no chest can give.
pub fn find_lost(forecast: Forecast) -> List<Name> {
  claim every item: Name {
    result.has(item)
      == (forecast.pack.essential.has(item) and not is_obtainable(forecast.pack, item))
  }

  claim result.is_empty() == keeps_essentials(forecast.pack)

  forecast.pack.essential.filter(item => not is_in_some_chest(forecast, item))
}

fn is_in_some_chest(forecast: Forecast, item: Name) -> Bool {
  claim result == is_obtainable(forecast.pack, item)

  forecast.pack.chests.any(chest => not forecast.odds(chest, item).chance.is_zero())
}
