# Notes

## Open questions
None.

## Rules that must always hold
1. The chances of a single roll's outcomes add up to exactly one, including getting nothing.
2. The odds that I see are the real ones, calculated without random sampling. Only an impossible find reads 0%, and only a certain one reads 100%.
3. A table that calls itself is refused, even through other tables or other mods.
4. I can't save while an essential item can't be found in any chest.
5. When I type a chance, no other whole-number weight comes nearer to it, and I'm told of each item that becomes rarer, in any chest.
6. A save is checked against the pack's files as they are when I save, so what I save is what I get when I open the pack again. The pack's own files are never changed.
7. No setting is dropped or overwritten unless I've been shown it or asked, whenever I press my keys. Every one that fits is kept.
8. Setting, changing or removing a chest's own value never changes any other chest's odds.
9. Every rule about real odds, nearest weights, rarer items, essential items and saving holds with own values too.
10. A filter never changes any odds, or anything that's saved.
11. A key that acts on an item acts on the one that I see selected.
12. A save that stops because the pack or the override has changed leaves both the override and the comparison as they were.
13. On 80 by 24, no message hides the item that I've selected, or keeps me from reading each item that becomes rarer by keys alone.

## Other rules
- Packs, mods and the override are in a JSON format of this program's own, and not any game's.
- "The original pack" is the pack with all of its mods, before the curator's override.
- The "likely wait" is the number of chests within which half of all players find the item.
- An essential item that the mods have made unobtainable blocks saving too, until the curator brings it back or takes its mark off.
- A chest can have its own value for a weight, a count, rolls or nothing, in any table that it reaches. It holds wherever that table is rolled when that chest is opened, but not when another chest calls this one's table. Essential marks are pack-wide, whichever chests are being edited.
- An own value is kept even if it equals the shared one or the pack's, and the comparison lists it even then. It wins over a shared value wherever it is in the override. Of two for the same field and chest, the later counts.
- An edit for all chests sets the shared value and removes the selected chest's own value for that field, as one step of undo. That's so even if the number stays the same, and the chance dialog warns of it.
- `r` removes the selected chest's own value. If there's none, it resets the shared value when editing all chests, and otherwise does nothing.
- Switching with `c` isn't saved or undone, and lasts when a changed pack is taken up. While a field's value is being typed, `c` is a character like any other.
- A `chest` on an essential mark or in a mod stops the pack from opening, and so does one that's null or blank.
- A curator may take off any essential mark, even one that the pack or a mod set. The comparison lists it.
- In the Tables panel, an entry whose id isn't its item or table shows both, as in "big (coal)" or "→ bonus (gems)". Everywhere else it goes by its id.
- In the three panels and their titles, a name that doesn't fit loses its start, and keeps its end and its mark. An entry's id and its item or table share the room, and each keeps its end. If the selected row of the panel that I'm in is cut, its names are shown whole above the status line.
- In the chance dialog, a line of the list takes up to three rows, and never breaks inside a name. Pages then overlap, so that each line is whole on one of them. In the list of weights, long names lose their starts.
- The refusal to save and the chance dialog's warning about essential items take three rows at most. Each names the first items that fit, and at least one, and ends as in "and 21 more." Any other message in the status line is cut off after seven rows.
- When the filter changes, the selected item stays selected if it's still shown, and otherwise the first is selected. If nothing matches, nothing is selected, and the keys that act on an item do nothing. Selecting a chest selects its first item that's shown.
- In a filter, only A to Z match in either case, and a space counts like any other character. An empty filter is no filter. An essential item that no chest lists is filtered and counted like the rest.
- While a filter is being typed, a paste is text too, without the spaces around it or any control characters. Shift-Tab, Ctrl-C and a click in another panel end the typing as Tab does. Other keys, such as Left and Page Down, do what they usually do, and the typing goes on.
- A filter lasts through changes of panel or chest, edits, undo, saves and taking up a changed pack. It isn't saved or undone, and doesn't make the form unsaved. Esc clears it only in the Odds panel.
- A filter never hides an item that becomes rarer. The lines that match come first, and any other rarer ones follow under a heading.
- In the chance dialog, a filter is matched against the item's name and not the chest's, and the count is of the list's lines, however many rows each takes. "Nothing else becomes rarer" and the warnings take no notice of the filter.
- A table whose weights are all 0 gives nothing, and a count that comes up 0 isn't a find.
- Loops are looked for after all the mods are applied. One is refused even if its weight is 0, or no chest reaches it.
- A mod's change that doesn't fit, such as one to an entry that an earlier mod removed, stops the pack from opening. So does a malformed override.
- A curator's setting doesn't fit if its table or entry is gone, or if it's the count of an entry that calls a table. Nor does an own value whose chest isn't a chest, or doesn't reach its table. A call of weight 0 still reaches. An essential mark always fits. The pack opens without such settings, and first lists each with its field, any chest, its value and the reason, all readable on 80 by 24. Enter or Esc closes the list, and nothing is saved until then, even by "save and quit".
- That list, and the question about a changed override, ignore every key, even Ctrl-C, for their first 0.4 s on the screen, and then until 0.1 s has passed with no key. So a key that's held down, or still queued, doesn't answer them.
- While a setting is left out, the form counts as unsaved. Only a save drops it. Until then it's tried again on each changed pack that's taken up, and either comes back or is listed again.
- A pack doesn't open, and isn't saved, if a link makes pack.json or a listed mod the same file as override.json or comparison.txt, or if override.json links to comparison.txt or to a missing file. A save follows any other link at override.json that stays in the folder.
- Any path that opens a pack's folder, such as `pack/.`, saves there as its plain path does.
- A weight, a count or a number of rolls is at most 4,294,967,295. A typed percentage has at most 16 decimal places.
- Odds are exact fractions until a denominator passes about 300 digits, and are then rounded to about 150 significant digits. A change of less than 1 in 10^100 isn't listed, unless it's to or from 0% or 100%. Nor is a change beyond an average's 140th digit.
- A chance that matches a weight's limit to 140 places is in reach, and one that matches a wait's half or nine in ten is enough for it.
- A wait of more than a billion chests reads ">1 billion". An average of a billion or more is written as 4.29e9.
- The form leaves out a roll's exact share, such as 12/100, when the names need its room.
- If two weights are equally near a desired chance, one on each side, the larger wins, unless their chances were rounded. Weights whose chances agree to 140 places count as equally near. An entry keeps the weight that the selected chest uses if that already gives the chance that was found, to 140 places, unless just one of the two is 0% or 100%.
- A chance that's out of a weight's reach still gets the nearest weight, with a warning.
- An item is "rarer" or "likelier" when its chance moves, and "fewer" or "more" when only its average does.
- A shared value that's put back to the pack's leaves the override.
- Before any other check, a save compares the text of pack.json and each listed mod with what the form read. If one differs, it writes nothing, doesn't quit, and says that the pack has changed. The form takes up the new pack with the curator's settings, saved or not, and lists any that don't fit. "Was" and `r` then refer to the new pack, and undo starts afresh. The selected chest, row and item stay selected if they're still there.
- If the changed pack can't be opened, the save gives the reason, and the form stays as it was.
- A setting is kept even if a mod's update gives its field the same value. `r` then removes it.
- A save asks first if override.json has changed since it was read. If a change to the pack then stops that save, the next one asks again.
- A change to the pack or the override while a save is working out what to write counts as one from before the save. Only the instant between its last check and replacing the files isn't covered.
- A save that's cut short leaves the old override or the new one. The comparison may then be missing, but is never of the other override.
- After a save of changes fails, the form counts as unsaved until a save succeeds, even if those changes are undone.
- Quitting by q or Ctrl-C asks about unsaved changes. A second Ctrl-C, or a signal, drops them.
