import ./samples { define, linked }

fn refusal(tables: Str, chests: Str = `"chest"`) -> Text {
  source = define(tables, chests)
  _ = link(source) catch e { return e.message() }
  "accepted"
}

test "a table comes after those that it calls, and may be called twice" {
  pack = linked(
    `"chest": {"entries": [{"table": "rare"}, {"table": "gems"}]},`
      + `"rare": {"entries": [{"table": "gems"}]}, "gems": {}`
  )
  expect pack.tables.map(table => table.name) == ["gems", "rare", "chest"]
  expect pack.tables[2].entries.map(entry => entry.prize) == [:call(1), :call(0)]
  expect pack.chests == [2]
}

test "a table that calls itself is refused" {
  expect refusal(`"chest": {"entries": [{"table": "chest"}]}`)
    == "table chest calls itself: chest -> chest"
}

test "so is a longer loop, even one that has no weight and that no chest uses" {
  tables = `"chest": {}, "a": {"entries": [{"table": "b"}]},`
    + `"b": {"entries": [{"table": "a", "weight": 0}]}`
  expect refusal(tables) == "table a calls itself: a -> b -> a"
}

test "of all the ways that three tables can call each other, just those with a loop are refused" {
  names: List<Name> = ["chest", "a", "b"]
  weight = u32(each(0, 1))
  for pattern in 0..512 {
    var source = define(`"chest": {}, "a": {}, "b": {}`), calls = Set<(Name, Name)>()
    for bit in 0..9 {
      if ((pattern >> bit) & 1) == 0 { continue }
      (caller, called) = (names[bit / 3], names[bit % 3])
      source.tables[caller].entries.push(definition.Entry { table: called, weight })
      calls.add((caller, called))
    }

    var reaches = copy calls
    for middle in names {
      for (from, to) in names.flat_map(from => names.map(to => (from, to))) {
        if reaches.has((from, middle)) and reaches.has((middle, to)) { reaches.add((from, to)) }
      }
    }

    var chain = List<Name>()
    _ = link(source) catch :calls_itself(named) { chain = named }
    expect chain.is_empty() == names.all(name => not reaches.has((name, name)))
    for at, name in chain { expect calls.has((name, chain[(at + 1) % chain.size])) }
  }
}

test "missing tables are refused" {
  expect refusal(`"chest": {"entries": [{"table": "gems"}]}`)
    == "table chest calls gems, which doesn't exist"
  expect refusal(`"gems": {}`) == "chest chest has no table"
  expect refusal(`"gems": {}`, chests: "") == "the pack has no chests"
}

test "an item needs an id to be in a table twice" {
  expect refusal(`"chest": {"entries": [{"item": "gem"}, {"item": "gem"}]}`)
    == "table chest has two entries named gem: give one an id"
  expect refusal(`"chest": {"entries": [{"item": "gem"}, {"id": "more", "item": "gem"}]}`)
    == "accepted"
}
