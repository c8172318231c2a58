# Notes

## Open questions about the spec
None.

## Rules that must always hold
1. Two effects whose columns are identical or exactly opposite are always reported together, and neither gets sole credit. The one exception is that the average's estimate may name a shift's twins without the shift.
2. A broken tile is missing, not zero. The check and the estimates are what they'd be if it had never been in the table.
3. I'm never told to make a tile with a combination that I've forbidden.
4. The follow-up tiles do separate the effects that they're said to separate, however much their batch drifts.
5. An estimate is what my measurements say about the effects that it names, and about no others.
6. The making order has each tile that's still to be made exactly once.
7. A result that I've entered is never lost without my being told. A gloss that goes is named, and one that can't be saved is kept in a new file if one can be written. A fired tile keeps the settings that it was made at, and its batch and the words for those settings change only when I confirm that, or undo or redo it.
8. A deleted tile's number never goes to another tile, until I lay the table out afresh.
9. Adding the same amount to every gloss in one batch changes no standard error, and no estimate but the average's and the shifts'. The one exception is that with every measured tile in batch 1, it may tip a tie's last digit, or the order of equal estimates.
10. The recipe comes from the estimates as they are now. Looking at it changes nothing, and the tile that's added is the one that was shown.
11. No suggested tile or recipe goes in a batch that has a fired tile.
12. No sheet is printed from a copy whose file something else has changed.

## Other rules
- The effects, simplest first, are the average, each shift, each factor, and each pair of factors acting together. Three or more factors acting together are taken to do nothing.
- Effects that are mixed without having identical columns, as after two tiles break, are reported as partly mixed, and an estimate names everything that's in it.
- When a tile's combination becomes forbidden, its result stands if it has been fired. If not, it's flagged, and left out of the check and the making order until it's changed.
- After a gloss, the selection goes to the next tile that isn't flagged, or stays put if there's none. The arrows still reach flagged tiles.
- Four changes ask first. Only `y` makes the change, `n` or Escape cancels it, and Enter does nothing. A change that's refused or alters nothing asks no question, and nor does undo or redo. Broken tiles count as fired.
  - A gloss for a flagged tile names the tile, says that it's forbidden, and asks whether I made it. Correcting a fired tile's gloss asks nothing.
  - Moving a fired tile shows both batches.
  - Changing a factor's name while any tile is fired, or a level's words while a tile is fired at that level, shows the old words, the new words and how many fired tiles they describe.
  - Deleting a factor while any tile is fired names the factor and how many fired tiles lose that record.
- A tile counts as fired once a gloss or a break is entered. Until then it can be changed or deleted, even if it's on a printed order.
- The check counts the tiles that are measured or still to be made. The estimates count only the measured ones, and are grouped by what those can tell apart.
- The check and the estimates each take as their base the lowest batch among the tiles that they count. The average is the base's, and each other batch with such a tile has a shift. A shift's column is plus for its own tiles and minus for the rest.
- Each shift leads an estimate of its own, which uses up a tile that would be spare. Estimates lists them under the average, in order and without bars, and names the base once an unbroken tile is outside batch 1.
- When effects are partly mixed, the simplest get the estimates, and the others are named in each estimate that they leak into.
- Standard errors come from the tiles that are left over once every estimate is fitted. With none left over, none are shown.
- Gloss is a number from 0 up, with at most two decimals.
- A batch is a whole number from 1 up. A standard design, and a file that has no batches, are all batch 1.
- Once any tile is outside batch 1, the table and the sheet show each tile's batch.
- A fired tile's levels can't be changed, it can't be deleted, and a table that has one can't be laid out again.
- A measured tile that's marked as broken keeps its gloss unused, and gets it back if the mark is removed, unless `x` has erased it.
- Erasing a gloss or entering a different one over it, or redoing either, shows a message with the tile, the gloss that went, any that replaced it, and that `u` brings it back. An undo that removes or replaces a gloss says the same, with `r`. Where no gloss is lost, there's no such message.
- A new tile is a copy of the selected one, in the same batch. If that batch has a fired tile, a message names it, and says to use `m` if the copy will be fired later. Deleting a tile doesn't renumber the others.
- A new or suggested tile gets the number after the highest that the table has had, also in a later run. Laying out a standard design starts afresh from 1, and undoing an addition gives its numbers back. A file that has no record of deleted numbers goes on from its highest.
- A new factor is low in every tile that's already there.
- While a forbidden combination names a factor, that factor's name and levels can't be reworded. They can never be made blank.
- A factor can't be deleted if it's the last, if a forbidden combination names it, or if tiles with a gloss differ in it. That includes broken ones, since the mark can be removed.
- Factors are lettered by position, without I, and after Z come A2, B2 and so on.
- A standard design takes no notice of forbidden combinations. Its forbidden tiles are flagged, and Follow-up suggests what to make in their place.
- Suggested tiles go in the table's highest batch, or in the next one if any tile there is fired, which a broken one is. The suggestion says which.
- Everything takes the fewest tiles that can do it in that batch. No tile is suggested only to measure a batch that it would itself begin, and a suggestion names that batch's shift only as the twin of an effect that stays mixed.
- The tiles that are suggested for chosen effects are all needed, but some other set might be smaller.
- Choosing twins that can be parted but not cleared suggests nothing, as when A = B and high A with low B is forbidden. Only Everything suggests the tile that parts them.
- A suggestion describes the table as it would be with the suggested tiles. Effects that would still be twins then are named together, with their signs, as in `B = -AB`.
- With up to 12 factors, follow-up tiles are chosen from every allowed trial. With more they're chosen from a sample, and the screen says only that none that were tried can clear an effect.
- The recipe is the allowed tile that should give the most gloss, going by the factors that count. A factor counts if its estimate stands alone and doesn't show as 0.00. Any other is marked as undecided, and adds nothing at either level. Pairs and standard errors play no part.
- When the glossiest settings are forbidden, `g` shows the glossiest allowed ones.
- Recipes are compared by the estimates before they're rounded for the screen. Of two that tie, the one that's low in the first factor where they differ wins.
- A factor that's set against its estimate, or is undecided and high, is marked as avoiding a forbidden combination.
- If no factor counts, or else if every tile is forbidden, `g` says which, and shows no recipe.
- `a` adds the recipe as one tile, in the batch where suggested tiles go, even if the table has those settings already. That closes the recipe, and so do Escape, choosing a page, and an undo or redo that changes anything.
- The making order goes batch by batch, lowest first, and is shuffled within each. It stays the same until it's shuffled again. Firing, adding, moving or deleting a tile doesn't reorder the others.
- On the sheet, in the recipe and in the list of forbidden combinations, two levels whose words look alike get their signs, as in `thick (+)`, and if two factors' names look alike, every factor gets its letter.
- When factors are out of sight in the table or on the Order page, it says how many, and on which side. One that's partly cut off counts as out of sight. The starter's seven factors and sixteen tiles fit in 80 by 24, with their batches too.
- Undo goes back as far as the start of this run.
- Whether something else has changed the file goes by the file as it is at the time. One that's missing hasn't changed, even if it was changed and then deleted, and nor has one that's been put back as it was. Opening Order, or asking for a suggestion or a recipe, still shows it, but warns of a changed file, or of one that can't be read, until the cause is gone. `p` then prints no sheet, says why, and exits with 1. A plain quit of a run that changed nothing exits with 0.
- A save never overwrites a file that something else has changed, and one that fails is shown and tried again. The last save writes a missing file again. It fails if this run made any change, even one that it undid, and something else has changed the file. Whenever it fails, even with the terminal closed, the experiment is written to a new file that replaces no other, and is then printed as JSON, and the exit code is 1. The message names that file, or says that it couldn't be written either.
