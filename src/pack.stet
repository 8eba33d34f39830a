// A pack whose calls have been checked, so that its odds can be worked out.
import graph
import ./amount { Amount }
import ./definition { Definition, Name, Weight }
import ./mods { Misfit, Setting, values_of }

// A table's position in its pack.
pub type TableId = Size

pub type Prize = item(Name, Amount) | call(TableId)
pub data Entry { name: Name, prize: Prize, weight: Weight }
pub data Table { name: Name, rolls: Amount, nothing: Weight, entries: List<Entry> }

// Where an entry is in its pack.
pub data Place { table: TableId, entry: Size }

pub type Pack {
  pub readonly tables: List<Table>,  // with the shared values
  pub readonly chests: List<TableId>,
  pub readonly essential: List<Name>,

  // For each chest that has own values, its versions of the tables that they're in.
  pub readonly own: Map<TableId, Map<TableId, Table>> = Map(),
}
  // A table only calls tables that come before it.
  claim calls_go_backward(@tables)
  claim @chests.size > 0 and every chest in @chests { chest < @tables.size }

  // Own values change no calls.
  claim every _, versions in @own { are_versions_of(versions, @tables) }

spec fn are_versions_of(versions: Map<TableId, Table>, tables: [Table]) -> Bool {
  every id, version in versions { id < tables.size and has_same_calls(version, tables[id]) }
}

spec fn has_same_calls(a: Table, b: Table) -> Bool {
  a.entries.size == b.entries.size
    and every at in 0..a.entries.size { a.entries[at].called() == b.entries[at].called() }
}

spec fn Entry.called(self) -> TableId? {
  if @prize is :call(called) { called } else { none }
}

spec fn calls_go_backward(tables: [Table]) -> Bool {
  every id in 0..tables.size { calls_are_below(tables[id].entries, id) }
}

spec fn calls_are_below(entries: [Entry], limit: Int) -> Bool {
  every entry in entries {
    if entry.prize is :call(called) { called < limit }
  }
}

// No chain of calls, however long, leads back to the table where it began.
pub proof fn no_table_calls_itself(pack: Pack, chain: [TableId]) {
  require chain.size >= 2, every id in chain { id < pack.tables.size }
  require every step in 1..chain.size {
    any entry in pack.tables[chain[step - 1]].entries { entry.prize == :call(chain[step]) }
  }

  claim chain[chain.size - 1] < chain[0]

  if chain.size > 2 { no_table_calls_itself(pack, chain[..chain.size - 1]) }
}

// The table as it's rolled when that chest is opened.
pub fn Pack.table(self, chest: TableId, id: TableId) -> read Table {
  claim result == @tables_for(chest)[id]

  if @own.get(chest) is some(versions) and versions.get(id) is some(version) { return version }
  @tables[id]
}

pub spec fn Pack.tables_for(self, chest: TableId) -> [Table] {
  claim result.size == @tables.size
  claim every id in 0..result.size { result[id] == (@own_version(chest, id) else @tables[id]) }

  if not @own.has(chest) { return @tables }
  range_list(0, @tables.size).map(id => @own_version(chest, id) else @tables[id])
}

pub spec fn Pack.own_version(self, chest: TableId, id: Int) -> Table? {
  (try @own.get(chest)).get(try TableId.of(id))
}

// The table is the chest's, or is called by one that the chest reaches, even with a weight of 0.
pub spec fn reaches(tables: [Table], chest: Int, id: Int) -> Bool {
  decreases chest - id

  0 <= id <= chest < tables.size
    and (id == chest or any caller in id + 1..chest + 1 {
      reaches(tables, chest, caller) and calls(tables[caller], id)
    })
}

spec fn calls(table: Table, id: Int) -> Bool {
  any entry in table.entries { entry.prize is :call(called) and called == id }
}

// The same, by a caller that's at `lowest` or later.
spec fn is_reached_above(tables: [Table], chest: Int, id: Int, lowest: Int) -> Bool {
  id == chest or any caller in lowest..chest + 1 {
    reaches(tables, chest, caller) and calls(tables[caller], id)
  }
}

pub proof fn calls_stay_in_reach(pack: Pack, chest: TableId, id: TableId) {
  require reaches(pack.tables, chest, id)
  claim every entry in pack.tables_for(chest)[id].entries {
    if entry.prize is :call(called) { called < id and reaches(pack.tables, chest, called) }
  }
}

// For each table up to the chest's, whether the chest reaches it.
pub fn Pack.reach(self, chest: TableId) -> List<Bool> {
  claim result.size == chest + 1
  claim every id in 0..result.size { result[id] == reaches(@tables, chest, id) }

  var is_reached = List.filled(chest + 1, false)
  is_reached[chest] = true
  for id in reverse 0..chest + 1 {
    if not is_reached[id] { continue }
    for at, entry in @tables[id].entries {
      invariant every other in 0..chest + 1 {
        is_reached[other]
          == (is_reached_above(@tables, chest, other, id + 1)
            or any done in 0..at { @tables[id].entries[done].called() == other })
      }

      if entry.prize is :call(called) { is_reached[called] = true }
    }
  }

  is_reached
}

// The chest's table and all that it can call, each before the tables that it calls.
pub fn Pack.tables_under(self, chest: TableId) -> List<TableId> {
  var found = List<TableId>()
  for id, is_reached in reverse @reach(chest) {
    if is_reached { found.push(id) }
  }

  found
}

// An own value needs a chest of that name, which reaches its table.
pub spec fn Pack.suits_chest(self, setting: Setting) -> Bool {
  if setting.chest() is some(name) {
    @find_chest(name) is some(chest) and any id in 0..chest + 1 {
      reaches(@tables, chest, id) and @tables[id].name == setting.table()
    }
  }
}

pub fn Pack.check_chest(self, setting: Setting) {
  claim succeeds == @suits_chest(setting)

  name = setting.chest() else return
  table = setting.table() else panic("an own value is in a table")
  chest = @find_chest(name) else fail Misfit.not_a_chest(name)
  for id, is_reached in @reach(chest) {
    if is_reached and @tables[id].name == table { return }
  }

  fail Misfit.unreached(name, table)
}

fn Pack.find_chest(self, name: Name) -> TableId? {
  @chests.first_where(chest => @tables[chest].name == name)
}

// The shared values are the same in both, and so are that chest's own.
pub spec fn Pack.has_values_of(self, other: Pack, chest: TableId) -> Bool {
  @tables == other.tables and @own.get(chest) == other.own.get(chest)
}

// The same pack, in which these settings are the chests' own values. Each has to fit.
pub fn Pack.with_own(take self, settings: [Setting]) -> Pack {
  claim result.tables == (old self).tables and result.chests == (old self).chests
  claim every chest in result.chests {
    result.own.get(chest)
      == own_versions(result.tables, values_of(settings, result.tables[chest].name))
  }

  var own = Map<TableId, Map<TableId, Table>>()
  for chest in @chests {
    own[chest] = own_versions(@tables, values_of(settings, @tables[chest].name)) else continue
  }

  Pack { ..self, own }
}

// It's none if there are no values.
pub fn own_versions(tables: [Table], values: [Setting]) -> Map<TableId, Table>? {
  claim if result is some(versions) { are_versions_of(versions, tables) }

  if values.is_empty() { return none }
  var versions = Map<TableId, Table>()
  for value in values {
    name = value.table() else panic("an own value is in a table")
    id = tables.find_where(table => table.name == name) else panic("an own value's table is there")
    versions.get_or_insert_by(id, () => tables[id]).set(value)
  }

  versions
}

fn Table.set(edit self, value: Setting) {
  claim has_same_calls(self, old self)

  match value {
    :rolls(set) => @rolls = set.to
    :nothing(set) => @nothing = set.to
    :weight(set) => @entries[@position(set.entry)].weight = set.to
    :count(set) => {
      edit entry = @entries[@position(set.entry)]
      :item(item, _) = entry.prize else panic("only an item has a count")
      entry.prize = :item(item, set.to)
    }
    :essential(_) => panic("an essential mark isn't in a table")
  }
}

fn Table.position(self, name: Name) -> Size {
  @entries.find_where(entry => entry.name == name) else panic("an own value's entry is there")
}

pub type Refusal =
  | calls_itself(List<Name>)  // Each of these calls the next, and the last calls the first.
  | unknown_table(caller: Name, called: Name)
  | repeated_entry(table: Name, entry: Name)
  | unknown_chest(Name)
  | no_chests

pub fn Refusal.message(self) -> Text {
  match self {
    :calls_itself(chain) => "table {chain[0]} calls itself: {chain.join(" -> ")} -> {chain[0]}"
    :unknown_table(caller, called) => "table {caller} calls {called}, which doesn't exist"
    :repeated_entry(table, entry) => "table {table} has two entries named {entry}: give one an id"
    :unknown_chest(chest) => "chest {chest} has no table"
    :no_chests => "the pack has no chests"
  }
}

pub fn link(source: Definition) -> Pack {
  // No essential mark is lost or added.
  claim if succeeds {
    every item: Name { result.essential.has(item) == source.essential.has(item) }
  }

  var tables = List<Table>(), ids = Map<Name, TableId>()
  for name in call_order(source) {
    invariant calls_go_backward(tables) and every _, id in ids { id < tables.size }

    tables.push(link_table(name, source.tables[name], ids))
    ids[name] = tables.size - 1
  }

  var chests = List<TableId>()
  for chest in source.chests {
    chests.push_unique(ids.get(chest) else fail Refusal.unknown_chest(chest))
  }

  if chests.is_empty() { fail Refusal.no_chests }
  Pack { tables, chests, essential: Set.of(source.essential).keys() }
}

// The tables' names, each after those that it calls. A call counts even if its weight is 0.
fn call_order(source: Definition) -> List<Name> {
  var calls = List<(Name, Name)>()
  for name, table in source.tables {
    for entry in table.entries {
      called = entry.table else continue
      if not source.tables.has(called) { fail Refusal.unknown_table(name, called) }
      calls.push((name, called))
    }
  }

  match graph.dependency_order(source.tables.keys(), calls) {
    :sorted(names) => names
    :cycle(chain) => fail Refusal.calls_itself(chain)
  }
}

fn link_table(name: Name, source: definition.Table, ids: Map<Name, TableId>) -> Table {
  claim if succeeds {
    every entry in result.entries {
      if entry.prize is :call(called) {
        any _, id in ids { id == called }
      }
    }
  }

  var entries = List<Entry>(), names = Set<Name>()
  for entry in source.entries {
    if names.has(entry.name()) { fail Refusal.repeated_entry(name, entry.name()) }
    names.add(entry.name())
    entries.push(Entry { name: entry.name(), prize: link_prize(entry, ids), weight: entry.weight })
  }

  Table { name, rolls: source.rolls, nothing: source.nothing, entries }
}

fn link_prize(entry: definition.Entry, ids: Map<Name, TableId>) -> Prize {
  if entry.item is some(item) { return :item(item, entry.count) }
  called = entry.table else panic("an entry has an item or a table")
  :call(ids.get(called) else panic("a table is linked before its callers"))
}
