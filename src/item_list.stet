// The rows of the Odds panel: one chest's items, narrowed by the filter.
import ./definition { Name }
import ./draft { Draft }
import ./filter { Filter }
import ./odds { Forecast }
import ./pack { TableId }

pub type ItemList {
  pub readonly all: Frozen<List<Name>> = Frozen.of([]),  // the chest's, and the strays
  pub readonly filter: Filter,
  pub readonly shown: List<Name> = [],
  pub readonly row: Size = 0,

  // Essential items that no chest lists. They're shown in every chest, so that they can be
  // unmarked.
  strays: List<Name>,
}
  // Whatever else changes, the rows are just the items that match, in their usual order.
  claim @shown == @all.value.filter(item => @filter.matches(item))

// It's empty until it's given a chest.
pub fn ItemList.new(draft: Draft, take filter: Filter) -> ItemList {
  ItemList { filter, strays: find_strays(draft) }
}

fn find_strays(draft: Draft) -> List<Name> {
  Set.of(draft.before.pack.essential + draft.after.pack.essential)
    .keys()
    .filter(item => not draft.after.pack.chests.any(chest => draft.after.lists(chest, item)))
}

pub fn ItemList.list_chest(edit self, forecast: Forecast, chest: TableId) {
  @all = Frozen.of(forecast.items(chest) + @strays)
  @shown = @all.value.filter(item => @filter.matches(item))
  @row = 0
}

pub fn ItemList.selected(self) -> Name? { @shown.get(@row) }
pub fn ItemList.select_row(edit self, row: Size) { @row = row }

// Selects the first item if the wanted one isn't shown.
pub fn ItemList.select(edit self, wanted: Name?) {
  @row = @shown.find_where(item => item == wanted) else 0
}

// It's the earlier list with this filter. The selected item stays so if it's still shown, and
// otherwise the first is selected.
pub spec fn ItemList.is_narrowed_from(self, earlier: ItemList, filter: Filter) -> Bool {
  @filter == filter
    and identical(self, ItemList { ..earlier, filter: @filter, shown: @shown, row: @row })
    and if earlier.selected() is some(item) and @shown.has(item) {
      @selected() == item
    } else {
      @row == 0
    }
}

pub fn ItemList.set_filter(edit self, take filter: Filter) {
  claim @is_narrowed_from(old self, old filter)

  selected = @selected()
  @filter = filter
  @shown = @all.value.filter(item => @filter.matches(item))
  @select(selected)
}
