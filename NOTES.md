# Notes

## Open questions
None.

## Rules that must always hold
1. The chances of a single roll's outcomes add up to exactly one, including getting nothing.
2. The odds that I see are the real ones, calculated without random sampling. Only an impossible find reads 0%, and only a certain one reads 100%.
3. A table that calls itself is refused, even through other tables or other mods.
4. I can't save while an essential item can't be found in any chest.
5. When I type a chance, no other whole-number weight comes nearer to it, and I'm told of each item that becomes rarer, in any chest.
6. A save is checked against the pack's files as they are when I save, so what I save is what I get when I open the pack again. The pack's own files are never changed.
7. No setting is dropped or overwritten unless I've been shown it or asked, whenever I press my keys. Every one that fits is kept.
8. Setting, changing or removing a chest's own value never changes any other chest's odds.
9. Every rule about real odds, nearest weights, rarer items, essential items and saving holds with own values too.
10. A filter never changes any odds, or anything that's saved.
11. A key that acts on an item acts on the one that I see selected.
12. A save that stops because the pack or the override has changed leaves both the override and the comparison as they were.
13. On 80 by 24, no message hides the item that I've selected, or keeps me from reading each item that becomes rarer by keys alone.

## Other rules
These are the ones that neither SPEC.md nor README.md gives.

### Opening a pack
- A pack doesn't open if a mod's change has a `chest` or doesn't fit, such as one to an entry that an earlier mod removed. Nor does it if the override is malformed, as it is with a null or blank `chest`, or one on an essential mark.
- Loops are looked for after all the mods are applied. A call counts even if its weight is 0, both for a loop and for reaching a table, and a loop is refused even if no chest reaches it.
- A pack doesn't open, and isn't saved, if a link makes pack.json or a listed mod the same file as override.json or comparison.txt, or if override.json links to comparison.txt or to a missing file. A save follows any other link at override.json that stays in the folder.
- Any path that opens a pack's folder, such as `pack/.`, saves there as its plain path does.

### Odds and chances
- A table whose weights are all 0 gives nothing, and a count that comes up 0 isn't a find.
- A weight, a count or a number of rolls is at most 4,294,967,295. A typed percentage has at most 16 decimal places.
- Odds are exact fractions until a denominator passes about 300 digits, and are then rounded to about 150 significant digits. A chance that matches a wait's half or nine in ten to 140 places is enough for it.
- An item is "rarer" or "likelier" when its chance moves, and "fewer" or "more" when only its average does. No change of less than 1 in 10^100 is listed, unless it's to or from 0% or 100%, and nor is one beyond an average's 140th digit.
- If two weights are equally near a desired chance, one on each side, the larger wins, unless their chances were rounded. Weights whose chances agree to 140 places count as equally near. An entry keeps the weight that the selected chest uses if that already gives the chance that was found, to 140 places, unless just one of the two is 0% or 100%.
- A chance that's out of a weight's reach still gets the nearest weight, with a warning.

### Editing
- Only a digit or Enter starts the typing in a field, so `.5` or `-5` there gives 5. After that every character is text, even `c`.
- A curator may take off any essential mark, even one that the pack or a mod set, and the comparison lists that. An essential item that the mods have made unobtainable blocks saving until it's brought back or unmarked.
- A shared value that's put back to the pack's leaves the override. One that a mod's update happens to match stays until `r` removes it.
- An own value holds wherever its table is rolled in its chest, and the comparison lists it even if it equals the pack's. It wins over a shared value wherever it is in the override, and of two for the same field and chest, the later counts. An edit for all chests removes it in the same step of undo, even if the number stays the same, and the chance dialog warns of that.
- The switch between all chests and one, and the filter, aren't saved or undone, and both last when a changed pack is taken up.
- Quitting by `q` or Ctrl-C asks about unsaved changes. A second Ctrl-C, or a signal, drops them.

### The filter
- Only A to Z match in either case, a space counts like any other character, and an empty filter is no filter. It's matched against items' names and not chests', including an essential item that no chest lists. In the chance dialog its count is of lines, however many rows each takes, and it doesn't affect the warnings or "Nothing else becomes rarer".
- If nothing matches, nothing is selected, and the keys that act on an item do nothing. Selecting a chest selects its first item that's shown.
- While it's being typed, a paste is text too, without the spaces around it or any control characters. Shift-Tab, Ctrl-C and a click in another panel end the typing as Tab does, and keys such as Left and Page Down don't. Esc clears it only in the Odds panel.

### Saving
- A save looks for a changed pack before any other check, and one that finds it doesn't quit. The form keeps the curator's settings, saved or not, and whatever was selected that's still there. "Was" and `r` then refer to the new pack, and undo starts afresh. If the changed pack can't be opened, the save gives the reason, and the form stays as it was.
- The list of left-out settings gives each one's field, any chest, its value and the reason, all readable on 80 by 24. An essential mark is never left out. Nothing is saved while the list is open, even by "save and quit", and the form counts as unsaved until a save drops them. Until then each is tried again on every changed pack that's taken up, and either comes back or is listed again.
- That list, and the question about a changed override, ignore every key, even Ctrl-C, for their first 0.4 s on the screen, and then until 0.1 s has passed with no key. The question is asked again if a changed pack stops the save that it allowed.
- A save waits up to five seconds for the folder's lock, and then fails without writing.
- A save that's cut short leaves the old override or the new one. The comparison may then be missing, but is never of the other override. After a save of changes fails, the form counts as unsaved until a save succeeds, even if those changes are undone.

### The screen
- A name that's cut keeps its mark. Names also lose their starts in the panels' titles and in the chance dialog's list of weights. An entry's id and its item or table share the room, and each keeps its end.
- In the chance dialog, a line of the list takes up to three rows, and never breaks inside a name. Pages then overlap, so that each line is whole on one of them.
- A message about essential items always names at least one. Any other message in the status line is cut off after seven rows.
- The form leaves out a roll's exact share, such as 12/100, when the names need its room.
- A wait of more than a billion chests reads ">1 billion". An average of a billion or more is written as 4.29e9.
