// The rows of the Tables panel, and the field that's selected. Each table has a heading, its
// entries, and a row for getting nothing.
import ./field { Field }
import ./pack { Pack, TableId }

pub type Part = heading | entry(Size) | nothing
pub data Row { table: TableId, part: Part }

// The two columns that have fields. An amount is a table's rolls or an item's count.
pub type Side = weight | amount

// Whether an edit sets the shared value, or the selected chest's own.
pub type Scope = all_chests | one_chest

pub type Form {
  pub readonly rows: List<Row> = [],
  pub readonly row: Size = 0,
  pub side: Side = :weight,
  pub typed: Text? = none,  // what's being typed into the selected field
}

// It's empty until it's given a chest.
pub fn Form.new() -> Form { Form {} }

pub fn Form.list_chest(edit self, pack: Pack, chest: TableId) {
  @rows = []
  for table in pack.tables_under(chest) {
    @rows.push(Row { table, part: :heading })
    for at in 0..pack.tables[table].entries.size { @rows.push(Row { table, part: :entry(at) }) }
    @rows.push(Row { table, part: :nothing })
  }

  @select_row(0)
}

// A click can move the selection while a value is being typed, which mustn't go to the new field.
pub fn Form.select_row(edit self, row: Size) {
  @row = row
  @typed = none
}

pub fn Form.field(self, pack: Pack) -> Field { @rows[@row].nearest_field(pack, @side) }

pub fn Row.field(self, pack: Pack, side: Side) -> Field? {
  table = pack.tables[@table]
  match (@part, side) {
    (:heading, :amount) => :rolls(table.name)
    (:nothing, :weight) => :nothing(table.name)
    (:entry(at), :weight) => :weight(table.name, table.entries[at].name)
    (:entry(at), :amount) if table.entries[at].prize is :item(_, _) =>
      :count(table.name, table.entries[at].name)
    else => none
  }
}

// The field on that side, or else the row's only field.
pub fn Row.nearest_field(self, pack: Pack, side: Side) -> Field {
  @field(pack, side)
    else @field(pack, :weight)
    else @field(pack, :amount)
    else panic("each row has a field")
}
