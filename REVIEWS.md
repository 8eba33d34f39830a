# Reviews
The five bugs below have been fixed, and so have the long names. The owner has settled the other
questions: a pack that's updated during a save now stops it, and the rest stay as they're built.

## 2027-01-08, at c6a25ab
Two bugs. I found no wrong odds or weights, and no fault in the filter.

### What I tried
All of it was in the built program, on a terminal.
- 100 drawn packs, each with 60 steps of filters, chances, own values, marks, undo, saves and updates
  to the pack. The rows, selection, odds, waits, nearest weights, side effects and overrides all
  matched a separate model in exact fractions.
- The filter with clicks, the wheel, pastes, bursts of keys, wide characters, no matches and one
  dialog over another. Paging the chance dialog's list both ways, with 0 to 26 matches.
- Files that are cut short, empty or linked, repeated keys, a loop of weight 0, and two curators.
- Long names, many essential items, 4,000 chests, a mod of 10,000 changes, and keys that are typed
  while the program is busy.

### Bugs
**1. An Enter or Esc that's typed during a save closes the list of left-out settings unseen, and the
next save drops them.**
- Input: the pack of 1,011 tables in test/run.stet, with an override that sets the weight of
  `base_item40` in `base` to 9. Open it, and then remove that entry from pack.json. Press `s`, and half
  a second later, while the screen hasn't yet changed, Enter or Esc. Then press `s`, as the form asks.
- Right answer: I'm shown the setting before it's dropped (rule 7 in NOTES.md). That key was pressed
  before there was a list.
- What it did: the list came 1.7 s after the `s`, and was gone in 5 ms, or 60 ms with Esc. The form
  said only "Not saved: the pack has changed. Check the odds, and save again." Nothing mentions the
  setting, and no key reopens the list. The second `s` said "Saved", and left `"changes": []`.
- The list may never be drawn at all. That happened on the same pack with Tab, and then `2.5`, Enter,
  `s` and Enter at four keys a second. It also happens in the example pack, when `s` and Enter arrive
  together. An Enter that's typed while the pack first opens does no harm.

**2. A long warning about essential items pushes the rarer items off the chance dialog.**
- Input: on 80 by 24, a chest `a` with a `nothing` of 5 and one entry, which calls `q`. That has
  `apple`, `zinc` and 26 essential items, `minecraft:music_disc_00_side` to `…_25_side`. Press Tab, `0`
  and Down, which asks for no apples by the weight of `q` in `a`.
- Right answer: I'm told that zinc falls to 0% too (rule 5).
- What it did: "That would block saving" filled the dialog, and no line of the list was in sight. Page
  Down, Page Up, Down, End and Tab changed nothing on the screen. The mouse wheel does bring one line
  into view. With 24 essential items, the list has one line.

### For the owner to decide
I saw each of these, and none is clearly against a rule.
- **Opening an own value and leaving it changes every chest.** Give the dungeon its own weight of 35
  for diamond, and switch back to all chests. On that field, press Enter and Down without typing. The
  shared weight goes from 10 to 35 and the own value is gone, with no notice. NOTES.md allows it, but
  only the chance dialog warns. `u` undoes it.
- **Long names can't be told apart on 80 columns,** since they lose their ends. Chests such as
  `minecraft:chests/village/village_mason` all read `minecraft:che…`. In the chance dialog, two items in
  four chests all read `sophisticatedbackpacks:stack_upgrade_tier…`, with no chest. Should rule 5 need a
  wider terminal?
- **The comparison can be out of date with no warning.** Save a weight of 35 for diamond and quit. Have
  a mod set emerald's weight to 600, and open the pack. The form shows 2.26% for diamond, counts as
  saved and quits without asking, while comparison.txt still says 10.10%.
- **A save that moves every item is far slower than the README's 1.1 s,** and the screen doesn't change
  meanwhile. With chests that all call one table of 400 items, saving one weight took 6.5 s for 500
  chests, 39 s for 2,000, and 92 s or more for 4,000. That last pack opens in 2 s, and its comparison
  is 124 MB.
- **A `mods` folder that's a link to outside the pack stops it from opening.** Neither README.md nor
  NOTES.md says so, and the message tells the curator to edit package.stet.

## 2027-01-08, at 780c2a6
Three more bugs, and no wrong odds. The code hasn't changed since the review above, so I looked where
that one didn't.

### What I tried
All of it was in the built program, on a terminal.
- 150 drawn packs, whose three mods replace tables and add and remove entries, each with ten values
  typed into the Tables panel. Each chest's part of comparison.txt matched a separate model. About 100
  drawn keys and clicks after that caused no panic, and no quit without asking.
- Odd numbers, chances and pastes, the keypad, resizing down to 1 by 1, no color, Ctrl-Z and a hangup.
- Odd names and paths for the folder, odd JSON, one pack inside another, and a folder that's moved,
  replaced or locked while it's open.
- During a slow save: a change to the override or the pack, a second window's save, and a kill.
- A chain and a loop of 50,000 tables, 60 levels of shared tables, 20,000 chests and 20,000 own values.
  No step took over 5 s.

### Bugs
**1. A change that's made to override.json while a save is working is overwritten without asking.**
- Input: 500 chests that all call one table, `base`, of 400 items, and an override with no changes.
  Change the weight of `item0` to 9, and press `s`. Three seconds later the override is still as it
  was. Write one then that sets the weight of `item5` to 77, as an editor or a file sync would.
- Right answer: "override.json has been changed outside this window", as I get if I write it before
  the `s`. NOTES.md says that a save asks first if the file has changed since it was read.
- What it did: it replaced the file over three seconds after my write, and said "Saved". The setting
  for `item5` was gone, and nothing mentioned it.
- The same happens on the pack of 1,011 tables in test/run.stet, with an override that sets
  `base_item40` to 9, and a write 0.4 s after the `s`. A second window of this program does get asked.

**2. A pack whose path ends in `/.` opens, but can never be saved.**
- Input: `cp -r example tmp/pack` and `tmp/main tmp/pack/.`, and then `5`, Enter and `s`. A script in
  the pack's folder makes such a path from `"$PWD/$(dirname "$0")"`.
- Right answer: it saves, as it does with `.`, `tmp/pack/` and `tmp/pack/./`. Or else the path is
  refused before I've made any edits.
- What it did: every save, and "save and quit", said "The save didn't finish: (an invalid path, such as
  one with a name that's empty, . or .., or contains a slash): the path or the operation is invalid".
  Nothing was written, so the only way out loses all of the session's edits.

**3. A long refusal to save hides the Odds panel's rows, and `e` then acts on an item that I can't see.**
- Input: on 80 by 24, a chest `a` that calls `q` and then has `apple`. `q` has 28 or more essential
  items, from `minecraft:music_disc_00_side` up. Press Down, `0`, Enter, Tab, Down five times, `s` and `e`.
- Right answer: the selected item stays in sight, or `e` does nothing (rule 11).
- What it did: "Not saved: no chest gives essential …" pushed the selected row off the screen, and with
  40 items the whole panel. `e` took the mark off `…_04_side`. This is minor, since the key also brings
  the panel back. It's a different message and screen from bug 2 of the review above.

### For the owner to decide
I saw each of these, and none is clearly against a rule.
- **A pack that's updated during a slow save gets "Saved", with no warning.** On the pack of bug 1, set
  `item0` to 0 and press `s`. A second later, before anything is written, have pack.json mark `item0`
  as essential. The form says "Saved" and quits without asking, and the pack next opens with "Saving is
  blocked". README.md counts that update as coming after the save, but the gap is nearly the whole
  save, which is 6 s here.
- **An essential item can be made all but unobtainable, and saved.** In the example, type `10` for
  golden_apple in the dungeon, and apply it. That's out of reach, so its weight becomes 4,294,967,295,
  and portal_key's wait passes a billion chests. The dialog lists it as rarer, but with no ★ or warning
  that it's essential.
- **`.5` or `-5` in a weight's field sets it to 5,** since the first key is ignored. `0.5` is refused,
  and in the Odds panel a `.` does start a number.
- **Closing the terminal loses every unsaved edit,** with nothing to recover them from. NOTES.md allows
  that for a signal.
