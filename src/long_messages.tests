// Long messages, on 80 by 24.
import ./definition { Definition, Entry, Name, Table }
import ./drawn_names { Names }
import ./driver { Driver, down, page_down, page_up }
import ./example { example_disk, put_pack }

with Fs, Disk, FileInfo, FileControl = example_disk()

const warning = "That would block saving: no chest would give"
const refusal = "Not saved: no chest gives essential"

fn discs(count: Size) -> List<Name> {
  List.filled_by(count, at => Name("minecraft:music_disc_{at.zero_pad(2)}_side"))
}

// The chest is a, and the table q has the items.
fn put_discs(chest: Table, others: List<Name>, essential: List<Name>) {
  called = Table { entries: (others + essential).map(item => Entry { item }) }
  tables = Map.of_pairs([(Name("a"), chest), (Name("q"), called)])
  put_pack(Definition { name: "Discs", chests: ["a"], essential, tables })
}

// Within three rows, the message names the first of the items and counts the others. Returns how
// many it names.
fn expect_summary(driver: Driver, start: Str, items: [Name]) -> Size {
  rest = driver.screen.cut_text(start).1 else panic("the screen doesn't say {start}")
  words = rest.lines().first_items(3).join(" ").replace("│", "").words().list().join(" ")
  named = items.count(item => words.contains(item))
  more = if named == items.size { "" } else { " and {items.size - named} more" }
  expect named > 0 and words.starts_with("{items[..named].join(", ")}{more}.")
  named
}

test "a warning about 26 essential items leaves the chance dialog's list in sight" {
  put_discs(Table { nothing: 5, entries: [Entry { table: "q" }] }, ["apple", "zinc"], discs(26))
  var driver = Driver.small_in_odds("0{down}")
  expect expect_summary(driver, warning, discs(26)) == 5
  expect driver.screen.contains("rarer 0.60% → 0%") and driver.screen.contains("Enter applies it.")
  expect driver.app.chance_dialog?.proposal?.side_effects.size == 27
  driver.expect_to_read_effects(page_down)
  expect driver.words().contains("rarer 0.60% → 0% zinc in a Enter applies it.")
}

test "a refusal about 40 essential items leaves the selected item in sight" {
  put_discs(Table { entries: [Entry { table: "q" }, Entry { item: "apple" }] }, [], discs(40))
  var driver = Driver.small("{down}0\r\t{down.repeat(5)}s")
  expect not Fs.files.has("pack/override.json")
  expect driver.highlighted.contains("★ minecraft:music_disc_04_side")
  expect expect_summary(driver, refusal, discs(40)) == 5
  driver.press("e")
  expect driver.app.draft().lost == discs(40).filter(disc => not disc.contains("04"))
}

test "another refusal is cut off after seven rows" {
  var driver = Driver.small()
  put_pack(Definition { name: "Gone", chests: [discs(40).join(" ")], tables: Map() })
  driver.press("s")
  lines = driver.screen.lines()
  expect lines[16].starts_with("Not saved: ") and lines[22].ends_with("…")
}

type Count = Int where 1 <= it <= 40

// The chest has an item, and calls a table that has that item and all of the essential ones.
fn crowded_pack(names: Names, count: Count) -> Definition {
  (chest, table, item) = (names.get("c", 0), names.get("t", 0), names.get("i", 0))
  essential = List.filled_by(count, at => names.get("k", at))
  tables = Map.of_pairs([
    (chest, Table { entries: [Entry { table, id: names.get("e", 0) }, Entry { item }] }),
    (table, Table { entries: (essential + [item]).map(given => Entry { item: given }) }),
  ])

  Definition { name: "Crowded", chests: [chest], essential, tables }
}

test "with every warning at once, each line of the chance dialog can still be read" (
  names: Names,
  count: Count,
) {
  run_as_written()
  pack = crowded_pack(names, count)
  put_pack(pack)

  // The call gets an own weight, and then the item is rarest without it, though not impossible.
  var driver = Driver.small("{down}c2\rc{down}{down}99\r\t/_i00\r0{down}{down}")
  for text in ["Out of reach", "own weight of 2", "Filter: _i00", "Enter applies it."] {
    expect driver.screen.contains(text)
  }

  _ = expect_summary(driver, warning, pack.essential)
  for key in [page_down, page_up] { driver.expect_to_read_effects(key) }
}

// Reasons not to save, whose messages can be of any length.
type Trouble = lost_essentials | long_loop | long_missing_name

fn cause(edit pack: Definition, trouble: Trouble) {
  match trouble {
    :lost_essentials => {}
    :long_loop => for at, name in copy pack.essential {
      next = pack.essential[(at + 1) % pack.essential.size]
      pack.tables[name] = Table { entries: [Entry { table: next }] }
    }
    :long_missing_name => pack.chests.push(pack.essential.join(""))
  }
}

test "no refusal to save hides what's selected, in any panel" (
  names: Names,
  count: Count,
  trouble: Trouble,
) {
  run_as_written()
  var pack = crowded_pack(names, count)
  put_pack(pack)

  // An own value, a blocked save and a filter each take a row too.
  var driver = Driver.small("{down}c0\r\t/_k\r{down.repeat(count)}")
  cause(edit pack, trouble)
  put_pack(pack)
  item = pack.essential.sorted()[count - 1]
  for (keys, mark, selected) in [
    ("s", "★", item),
    ("\ts", "*", names.get("c", 0)),
    ("\ts", "→", names.get("t", 0)),
  ] {
    driver.press(keys)
    expect driver.screen.contains("Not saved: ") and driver.screen.contains("q quit")
    driver.expect_selected(mark, [selected])
    expect driver.screen.lines()
      .any(line => line.contains("│★") and line.contains(item.last_bytes(4)))
    if trouble is :lost_essentials { _ = expect_summary(driver, refusal, pack.essential) }
  }
}

test "long names and messages can be drawn on a screen that's too small for them" {
  run_as_written()
  put_pack(crowded_pack(Names { filler: :wide, slack: [0; 5] }, 5))
  var driver = Driver.small(each<Text>(down, "{down}0\r\ts", "\t0{down}{down}"))
  highlighted = copy driver.highlighted
  for columns in [0, 1, 9, 30, 80] {
    for rows in 0..=24 {
      driver.session.resize((columns, rows))
      driver.press("")
    }
  }

  expect driver.highlighted == highlighted
}
