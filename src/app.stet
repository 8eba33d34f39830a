// The state of the dialog. This module knows nothing about the screen.
import ./definition { Name }
import ./draft { Draft }
import ./folder { Opened }
import ./pack { TableId }

pub type App {
  pub readonly draft: Draft,
  pub readonly chest_row: Size = 0,
  pub readonly items: List<Name> = [],  // the rows of the chest's odds
  pub item_row: Size = 0,

  // Essential items that no chest lists. They're shown in every chest, so that they can be
  // unmarked.
  strays: List<Name>,
}

pub fn App.new(opened: Opened) -> App {
  draft = opened.draft
  marked = Set.of(draft.before.pack.essential + draft.after.pack.essential)
  strays = marked.keys()
    .filter(item => not draft.after.pack.chests.any(chest => draft.after.lists(chest, item)))
  var app = App { draft, strays }
  app.select_chest(0)
  app
}

pub fn App.chest(self) -> TableId { @draft.after.pack.chests[@chest_row] }
pub fn App.table_name(self, table: TableId) -> Name { @draft.after.pack.tables[table].name }

pub fn App.select_chest(edit self, row: Size) {
  @chest_row = row
  @items = @draft.after.items(@chest()) + @strays
  @item_row = 0
}
