# Reviews

## 2027-01-08, at c6a25ab
Two bugs. I found no wrong odds or weights, and no fault in the filter.

### What I tried
All of it was in the built program, on a terminal.
- 100 drawn packs, each with 60 steps of filters, chances, own values, marks, undo, saves and updates
  to the pack. The rows, selection, odds, waits, nearest weights, side effects and overrides all
  matched a separate model in exact fractions.
- The filter with clicks, the wheel, pastes, bursts of keys, wide characters, no matches and one
  dialog over another. Paging the chance dialog's list both ways, with 0 to 26 matches.
- Files that are cut short, empty or linked, repeated keys, a loop of weight 0, and two curators.
- Long names, many essential items, 4,000 chests, a mod of 10,000 changes, and keys that are typed
  while the program is busy.

### Bugs
**1. An Enter or Esc that's typed during a save closes the list of left-out settings unseen, and the
next save drops them.**
- Input: the pack of 1,011 tables in test/run.stet, with an override that sets the weight of
  `base_item40` in `base` to 9. Open it, and then remove that entry from pack.json. Press `s`, and half
  a second later, while the screen hasn't yet changed, Enter or Esc. Then press `s`, as the form asks.
- Right answer: I'm shown the setting before it's dropped (rule 7 in NOTES.md). That key was pressed
  before there was a list.
- What it did: the list came 1.7 s after the `s`, and was gone in 5 ms, or 60 ms with Esc. The form
  said only "Not saved: the pack has changed. Check the odds, and save again." Nothing mentions the
  setting, and no key reopens the list. The second `s` said "Saved", and left `"changes": []`.
- The list may never be drawn at all. That happened on the same pack with Tab, and then `2.5`, Enter,
  `s` and Enter at four keys a second. It also happens in the example pack, when `s` and Enter arrive
  together. An Enter that's typed while the pack first opens does no harm.

**2. A long warning about essential items pushes the rarer items off the chance dialog.**
- Input: on 80 by 24, a chest `a` with a `nothing` of 5 and one entry, which calls `q`. That has
  `apple`, `zinc` and 26 essential items, `minecraft:music_disc_00_side` to `…_25_side`. Press Tab, `0`
  and Down, which asks for no apples by the weight of `q` in `a`.
- Right answer: I'm told that zinc falls to 0% too (rule 5).
- What it did: "That would block saving" filled the dialog, and no line of the list was in sight. Page
  Down, Page Up, Down, End and Tab changed nothing on the screen. The mouse wheel does bring one line
  into view. With 24 essential items, the list has one line.

### For the owner to decide
I saw each of these, and none is clearly against a rule.
- **Opening an own value and leaving it changes every chest.** Give the dungeon its own weight of 35
  for diamond, and switch back to all chests. On that field, press Enter and Down without typing. The
  shared weight goes from 10 to 35 and the own value is gone, with no notice. NOTES.md allows it, but
  only the chance dialog warns. `u` undoes it.
- **Long names can't be told apart on 80 columns,** since they lose their ends. Chests such as
  `minecraft:chests/village/village_mason` all read `minecraft:che…`. In the chance dialog, two items in
  four chests all read `sophisticatedbackpacks:stack_upgrade_tier…`, with no chest. Should rule 5 need a
  wider terminal?
- **The comparison can be out of date with no warning.** Save a weight of 35 for diamond and quit. Have
  a mod set emerald's weight to 600, and open the pack. The form shows 2.26% for diamond, counts as
  saved and quits without asking, while comparison.txt still says 10.10%.
- **A save that moves every item is far slower than the README's 1.1 s,** and the screen doesn't change
  meanwhile. With chests that all call one table of 400 items, saving one weight took 6.5 s for 500
  chests, 39 s for 2,000, and 92 s or more for 4,000. That last pack opens in 2 s, and its comparison
  is 124 MB.
- **A `mods` folder that's a link to outside the pack stops it from opening.** Neither README.md nor
  NOTES.md says so, and the message tells the curator to edit package.stet.
