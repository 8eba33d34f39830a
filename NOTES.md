# Notes

## Open questions
- **Which game's files?** The spec names no game, so packs, mods and the override are in a small JSON format of this program's own.
- **What is "the original pack"?** It's taken to be the pack with all of its mods, before the curator's override.
- **What is a "likely wait"?** It's taken to be the number of chests within which half of all players find the item. The number for nine players in ten is shown beside it.
- **What if the mods have already made an essential item unobtainable?** That blocks saving too, until the curator brings the item back or takes its mark off.

## Rules that must always hold
1. The chances of a single roll's outcomes add up to exactly one, including getting nothing.
2. The odds that I see are the real ones, calculated without random sampling. Only an impossible find reads 0%, and only a certain one reads 100%.
3. A table that calls itself is refused, even through other tables or other mods.
4. I can't save while an essential item can't be found in any chest.
5. When I type a chance, no other whole-number weight comes nearer to it, and I'm told of each item that becomes rarer, in any chest.
6. What I save is what I get when I open the pack again, and the pack's own files are never changed.
