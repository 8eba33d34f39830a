# Notes

## Open questions
- **Which game's files?** The spec names no game, so packs, mods and the override are in a small JSON format of this program's own.
- **What is "the original pack"?** It's taken to be the pack with all of its mods, before the curator's override.
- **What is a "likely wait"?** It's taken to be the number of chests within which half of all players find the item. The number for nine players in ten is shown beside it.
- **What if the mods have already made an essential item unobtainable?** That blocks saving too, until the curator brings the item back or takes its mark off.
- **May a curator take off a mark that the pack or a mod set?** They may, and can then save with that item unobtainable. The comparison lists the mark. The alternative is to let them remove only their own marks.
- **What if the pack or a mod changes while the form is open?** A save checks the essential items against the pack as it was opened, so it can save an override that loses one in the newer pack. The next opening shows that. The alternative is to read the pack again at each save.
- **What if a mod's update removes something that the override sets?** The pack doesn't open until override.json is mended by hand. The alternative is to open it and offer to drop that setting.

## Rules that must always hold
1. The chances of a single roll's outcomes add up to exactly one, including getting nothing.
2. The odds that I see are the real ones, calculated without random sampling. Only an impossible find reads 0%, and only a certain one reads 100%.
3. A table that calls itself is refused, even through other tables or other mods.
4. I can't save while an essential item can't be found in any chest.
5. When I type a chance, no other whole-number weight comes nearer to it, and I'm told of each item that becomes rarer, in any chest.
6. What I save is what I get when I open the pack again, and the pack's own files are never changed.

## Other rules
- A table whose weights are all 0 gives nothing, and a count that comes up 0 isn't a find.
- Loops are looked for after all the mods are applied. One is refused even if its weight is 0, or no chest reaches it.
- A change that doesn't fit, such as one to an entry that an earlier mod removed, stops the pack from opening. That goes for the override too.
- A pack doesn't open, and isn't saved, if a link makes pack.json or a listed mod the same file as override.json or comparison.txt, or if override.json links to comparison.txt or to a missing file. A save follows any other link at override.json that stays in the folder.
- A weight, a count or a number of rolls is at most 4,294,967,295. A typed percentage has at most 16 decimal places.
- Odds are exact fractions until a denominator passes about 300 digits, and are then rounded to about 150 significant digits. A change of less than 1 in 10^100 isn't listed, unless it's to or from 0% or 100%. Nor is a change beyond an average's 140th digit.
- A chance that matches a weight's limit to 140 places is in reach, and one that matches a wait's half or nine in ten is enough for it.
- A wait of more than a billion chests reads ">1 billion". An average of a billion or more is written as 4.29e9.
- The form leaves out a roll's exact share, such as 12/100, when the names need its room.
- If two weights are equally near a desired chance, one on each side, the larger wins, unless their chances were rounded. Weights whose chances agree to 140 places count as equally near. An entry keeps its weight if that already gives the chance that was found, to 140 places, unless just one of the two is 0% or 100%.
- A chance that's out of a weight's reach still gets the nearest weight, with a warning.
- An item is "rarer" or "likelier" when its chance moves, and "fewer" or "more" when only its average does.
- A field that's put back to its original value leaves the override.
- A save asks first if override.json has changed since it was read. It doesn't read the pack or its mods again.
- A save that's cut short leaves the old override or the new one. The comparison may then be missing, but is never of the other override.
- After a save of changes fails, the form counts as unsaved until a save succeeds, even if those changes are undone.
- Quitting by q or Ctrl-C asks about unsaved changes. A second Ctrl-C, or a signal, drops them.
