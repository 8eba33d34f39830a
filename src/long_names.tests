// Long names, on 80 by 24.
import ./definition { Definition, Entry, Name, Table }
import ./drawn_names { Names }
import ./driver { Driver, down, page_down, page_up }
import ./example { example_disk, put_pack }

with Fs, Disk, FileInfo, FileControl = example_disk()

const mason: Name = "minecraft:chests/village/village_mason"
const tannery: Name = "minecraft:chests/village/village_tannery"
const tier_1: Name = "sophisticatedbackpacks:stack_upgrade_tier_1"
const tier_2: Name = "sophisticatedbackpacks:stack_upgrade_tier_2"

// Each chest only calls the table, which has the entries.
fn one_table_pack(chests: [Name], table: Name, entries: [Entry]) -> Definition {
  var tables = Map.of(chests, chest => (chest, Table { entries: [Entry { table }] }))
  tables[table] = Table { entries }
  Definition { name: "Long", chests, tables }
}

fn put_village() {
  entries = [Name("apple"), tier_1, tier_2].map(item => Entry { item })
  put_pack(one_table_pack([mason, tannery], "q", entries))
}

test "a name that doesn't fit a panel keeps its end, and is whole when it's selected" {
  put_village()
  screen = Driver.small().screen
  expect screen.contains("│…village_mason") and screen.contains("│…llage_tannery")
  expect screen.count("tier_1 ") == 2 and screen.count("tier_2 ") == 2

  var driver = Driver.small(each(down.repeat(5), "\t{down}"))
  expect driver.screen.contains(tier_1)
  driver.press(down)
  expect driver.screen.contains(tier_2)
}

test "the chance dialog gives each line's item and chest whole, and a filter counts lines" {
  put_village()
  words = Driver.small_in_odds("50").words()
  expect words.contains("The nearest weight is 2,") and words.count("→") == 5
  expect words.contains("rarer 33.33% → 25.00% {each(tier_1, tier_2)} in {each(mason, tannery)} ")
  expect words.contains("likelier 33.33% → 50.00% apple in {tannery} ")
  expect Driver.small_in_odds("/tier\r50").screen.contains("Filter: tier 3 of 5, then 2 rarer")
}

// It has two chests, and every other entry has an id.
fn twelve_item_pack(names: Names) -> Definition {
  entries = List.filled_by(12, at => Entry {
    item: names.get("i", at),
    id: if at % 2 == 1 { names.get("e", at) } else { none },
  })

  one_table_pack([names.get("c", 0), names.get("c", 1)], names.get("t", 0), entries)
}

test "each panel shows a selected name's mark and its end, and it can be read whole" (
  names: Names,
) {
  run_as_written()
  put_pack(twelve_item_pack(names))

  // Each save leaves a notice in the status line.
  var driver = Driver.small("c2\rs")
  driver.expect_selected("", [names.get("c", 0)])
  expect driver.screen.contains("_c00 only")
  driver.press("{down}s")
  driver.expect_selected("→", [names.get("t", 0)])
  driver.press(down.repeat(2))
  for at in 0..12 {
    driver.press("{down}s")
    driver.expect_selected("", [names.get("i", at)])
    if at % 2 == 1 { driver.expect_selected("", [names.get("e", at)]) }
  }

  driver.press("\t/_\r")
  expect driver.screen.lines().any(line => line.contains("Odds in one") and line.contains("_c00"))
  for item in List.filled_by(12, at => names.get("i", at)).sorted() {
    driver.press("es")
    driver.expect_selected("★", [item])
    driver.press(down)
  }

  driver.press("\ts")
  driver.expect_selected("*", [names.get("c", 0)])
  driver.press("{down}s")
  driver.expect_selected("", [names.get("c", 1)])
}

test "paging either way shows each line of the chance dialog whole" (
  names: Names,
  is_filtered: Bool,
) {
  run_as_written()
  put_pack(twelve_item_pack(names))
  var driver = Driver.small_in_odds(if is_filtered { "/_i1\r50" } else { "50" })
  expect driver.screen.contains("_t00, now 1") and driver.screen.contains("_c00, now 1")
  for key in [page_down, page_up] { driver.expect_to_read_effects(key) }
}

// The rows between the panels and the status line.
fn rows_under_panels(driver: Driver) -> List<Text> {
  lines = driver.screen.lines()
  border = lines.find_last_where(line => line.starts_with("╰")) else panic("there's no panel")
  lines[border + 1..lines.size - 2].map(line => "{line}")
}

test "the rows under the panels have just the cut names that are selected, in the focused panel" {
  id: Name = "rare_upgrade_for_masons"
  chest = Table { entries: [Entry { item: "apple" }, Entry { item: tier_1, id }] }
  put_pack(Definition { name: "Long", chests: [mason], tables: Map.of_pairs([(mason, chest)]) })

  var driver = Driver.small()
  expect rows_under_panels(driver) == [mason]
  driver.press(down)
  expect driver.highlighted.contains("apple") and rows_under_panels(driver) == []
  driver.press(down)
  expect rows_under_panels(driver) == [id, tier_1]
  driver.press("\t")
  expect driver.highlighted.contains("apple") and rows_under_panels(driver) == []
  driver.press(down)
  expect rows_under_panels(driver) == [tier_1]
  driver.press("\t")
  expect rows_under_panels(driver) == [mason]
}
