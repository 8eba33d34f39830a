// The rows of the form. Each table has a heading, its entries, and a row for getting nothing.
import ./field { Field }
import ./pack { Pack, TableId }

pub type Part = heading | entry(Size) | nothing
pub data Row { table: TableId, part: Part }

// The two columns that have fields. An amount is a table's rolls or an item's count.
pub type Side = weight | amount

// Whether an edit sets the shared value, or the selected chest's own.
pub type Scope = all_chests | one_chest

pub fn rows(pack: Pack, chest: TableId) -> List<Row> {
  var found = List<Row>()
  for table in pack.tables_under(chest) {
    found.push(Row { table, part: :heading })
    for at in 0..pack.tables[table].entries.size { found.push(Row { table, part: :entry(at) }) }
    found.push(Row { table, part: :nothing })
  }

  found
}

pub fn Row.field(self, pack: Pack, side: Side) -> Field? {
  table = pack.tables[@table]
  match (@part, side) {
    (:heading, :amount) => :rolls(table.name)
    (:nothing, :weight) => :nothing(table.name)
    (:entry(at), :weight) => :weight(table.name, table.entries[at].name)
    (:entry(at), :amount) if table.entries[at].prize is :item(_, _) =>
      :count(table.name, table.entries[at].name)
    else => none
  }
}

// The field on that side, or else the row's only field.
pub fn Row.nearest_field(self, pack: Pack, side: Side) -> Field {
  @field(pack, side)
    else @field(pack, :weight)
    else @field(pack, :amount)
    else panic("each row has a field")
}
