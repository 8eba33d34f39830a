// Long messages, on 80 by 24.
import io
import json
import ./definition { Definition, Entry, Name, Table }
import ./driver { Driver, down, page_down }
import ./samples { example_disk }

with Fs, Disk, FileInfo, FileControl = example_disk()

const warning = "That would block saving"
const refusal = "Not saved: no chest gives essential"

fn discs(count: Size) -> List<Name> {
  List.filled_by(count, at => Name("minecraft:music_disc_{at.zero_pad(2)}_side"))
}

// The chest is a, and the table q has the items.
fn put_pack(chest: Table, others: List<Name>, essential: List<Name>) {
  called = Table { entries: (others + essential).map(item => Entry { item }) }
  tables = Map.of_pairs([(Name("a"), chest), (Name("q"), called)])
  pack = Definition { name: "Discs", chests: ["a"], essential, tables }
  io.save("pack/pack.json", json.encode(pack))
}

// Within three rows, the message names the first of the items and counts the others. Returns how
// many it names.
fn expect_summary(driver: Driver, start: Str, items: [Name]) -> Size {
  rest = driver.screen.cut_text(start).1 else panic("the screen doesn't say {start}")
  words = rest.lines().first_items(3).join(" ").replace("│", "").words().list().join(" ")
  named = items.count(item => words.contains(item))
  more = if named == items.size { "" } else { " and {items.size - named} more" }
  expect named > 0 and words.contains(" {items[..named].join(", ")}{more}.")
  named
}

test "a warning about 26 essential items leaves the chance dialog's list in sight" {
  put_pack(Table { nothing: 5, entries: [Entry { table: "q" }] }, ["apple", "zinc"], discs(26))
  var driver = Driver.in_odds("0{down}")
  expect expect_summary(driver, warning, discs(26)) == 5
  expect driver.screen.contains("rarer 0.60% → 0%") and driver.screen.contains("Enter applies it.")
  expect driver.app.proposal?.side_effects.size == 27
  driver.expect_to_read_effects(page_down)
  expect driver.words().contains("rarer 0.60% → 0% zinc in a Enter applies it.")
}

test "a refusal about 40 essential items leaves the selected item in sight" {
  put_pack(Table { entries: [Entry { table: "q" }, Entry { item: "apple" }] }, [], discs(40))
  var driver = Driver.small("{down}0\r\t{down.repeat(5)}s")
  expect not Fs.files.has("pack/override.json")
  expect driver.highlighted.contains("★ minecraft:music_disc_04_side")
  expect expect_summary(driver, refusal, discs(40)) == 5
  driver.press("e")
  expect driver.app.draft.lost == discs(40).filter(disc => not disc.contains("04"))
}
