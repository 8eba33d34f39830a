// Long names, on 80 by 24.
import io
import json
import ./definition { Definition, Entry, Name, Table }
import ./driver { Driver, down }
import ./samples { example_disk }

with Fs, Disk, FileInfo, FileControl = example_disk()

const mason: Name = "minecraft:chests/village/village_mason"
const tannery: Name = "minecraft:chests/village/village_tannery"
const tier_1: Name = "sophisticatedbackpacks:stack_upgrade_tier_1"
const tier_2: Name = "sophisticatedbackpacks:stack_upgrade_tier_2"

// Each chest only calls the table, which has the entries.
fn put_pack(chests: [Name], table: Name, entries: [Entry]) {
  var tables = Map.of(chests, chest => (chest, Table { entries: [Entry { table }] }))
  tables[table] = Table { entries }
  io.save("pack/pack.json", json.encode(Definition { name: "Long", chests, tables }))
}

fn put_village() {
  put_pack([mason, tannery], "q", [Name("apple"), tier_1, tier_2].map(item => Entry { item }))
}

test "a name that doesn't fit a panel keeps its end, and is whole when it's selected" {
  put_village()
  screen = Driver.small().screen
  expect screen.contains("│…village_mason") and screen.contains("│…llage_tannery")
  expect screen.count("tier_1 ") == 2 and screen.count("tier_2 ") == 2

  var driver = Driver.small(each(down.repeat(5), "\t{down}"))
  expect driver.screen.contains(tier_1)
  driver.press(down)
  expect driver.screen.contains(tier_2)
}

test "the chance dialog gives each line's item and chest whole, and a filter counts lines" {
  put_village()
  words = Driver.in_odds("50").words()
  expect words.contains("The nearest weight is 2,") and words.count("→") == 5
  expect words.contains("rarer 33.33% → 25.00% {each(tier_1, tier_2)} in {each(mason, tannery)} ")
  expect words.contains("likelier 33.33% → 50.00% apple in {tannery} ")
  expect Driver.in_odds("/tier\r50").screen.contains("Filter: tier 3 of 5, then 2 rarer")
}
