# Notes

## Open questions about the spec
- **Should deleting a factor ask too, once tiles are fired?** The spec is silent. A factor that's the same in every tile with a gloss can be deleted without a question, and the record of that setting goes with it, until it's undone. The alternative is to ask, as for a correction.
- **Should quitting speak up if something else has replaced the file since the last save?** The spec is silent. With nothing left to save, the program leaves that file alone and exits with 0, since a second copy may just have added to it. If it was an older backup, this run's results are gone. The alternative is to treat that as a failed last save.

## Rules that must always hold
1. Two effects whose columns are identical or exactly opposite are always reported together, and neither gets sole credit.
2. A broken tile is missing, not zero. The check and the estimates are what they'd be if it had never been in the table.
3. I'm never told to make a tile with a combination that I've forbidden.
4. The follow-up tiles do separate the effects that they're said to separate.
5. An estimate is what my measurements say about the effects that it names, and about no others.
6. The making order has each tile that's still to be made exactly once.
7. A result that I've entered isn't lost, and stays with the settings that its tile was made at. Their words change only when I confirm a correction, or undo or redo one.
8. A deleted tile's number never goes to another tile, until I lay the table out afresh.

## Other rules
- The effects are the average, each factor, and each pair of factors acting together. Three or more factors acting together are taken to do nothing.
- Effects that are mixed without having identical columns, as after two tiles break, are reported as partly mixed, and an estimate names everything that's in it.
- When a tile's combination becomes forbidden, its result stands if it has been fired. If not, it's flagged, and left out of the check and the making order until it's changed.
- A tile counts as fired once a gloss or a break is entered. Until then it can be changed or deleted, even if it's on a printed order.
- The check counts the tiles that are measured or still to be made. The estimates count only the measured ones, and are grouped by what those can tell apart.
- When effects are partly mixed, the simplest get the estimates, and the others are named in each estimate that they leak into.
- Standard errors come from the tiles that are left over once every estimate is fitted. With none left over, none are shown.
- Gloss is a number from 0 up, with at most two decimals.
- A fired tile can't be changed or deleted, and a table that has one can't be laid out again.
- A measured tile that's marked as broken keeps its gloss unused, and gets it back if the mark is removed, unless `x` has erased it.
- Erasing a gloss or entering a different one over it, or redoing either, shows a message with the tile, the gloss that went, any that replaced it, and that `u` brings it back. Where no gloss is lost, there's no such message.
- A new tile is a copy of the selected one. Deleting a tile doesn't renumber the others.
- A new or suggested tile gets the number after the highest that the table has had, also in a later run. Laying out a standard design starts afresh from 1, and undoing an addition gives its numbers back. A file that has no record of deleted numbers goes on from its highest.
- A new factor is low in every tile that's already there.
- While a forbidden combination names a factor, that factor's name and levels can't be reworded. That refusal, and the one of blank words, comes without any question.
- Changing a factor's name while any tile is fired, or a level's words while a tile is fired at that level, first shows the old words, the new words and how many fired tiles they describe, counting broken ones. Only `y` makes the change. `n` or Escape cancels it, and Enter does nothing. Unchanged words, undo and redo ask nothing.
- A factor can't be deleted if it's the last, if a forbidden combination names it, or if tiles with a gloss differ in it. That includes broken ones, since the mark can be removed.
- Factors are lettered by position, without I, and after Z come A2, B2 and so on.
- A standard design takes no notice of forbidden combinations. Its forbidden tiles are flagged, and Follow-up suggests what to make in their place.
- The tiles that are suggested for chosen effects are all needed, but some other set might be smaller.
- Choosing twins that can be parted but not cleared suggests nothing, as when A = B and high A with low B is forbidden. Only Everything suggests the tile that parts them.
- A suggestion describes the table as it would be with the suggested tiles. Effects that would still be twins then are named together, with their signs, as in `B = -AB`.
- With up to 12 factors, follow-up tiles are chosen from every allowed trial. With more they're chosen from a sample, and the screen says only that none that were tried can clear an effect.
- The making order stays the same until it's shuffled again. Firing, adding or deleting a tile doesn't reorder the others.
- On the sheet and in the list of forbidden combinations, two levels whose words look alike get their signs, as in `thick (+)`, and if two factors' names look alike, every factor gets its letter.
- When factors are out of sight in the table or on the Order page, it says how many, and on which side. One that's partly cut off counts as out of sight. The starter's seven factors and sixteen tiles fit in 80 by 24.
- Undo goes back as far as the start of this run.
- A failed save is shown and tried again. A file that something else has changed is never overwritten. A file that's missing when the program ends is written again, as the last save. If the last save fails, the experiment is printed as JSON, and the exit code is 1.
