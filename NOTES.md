# Notes

## Open questions about the spec
None.

## Rules that must always hold
1. Two effects whose columns are identical or exactly opposite are always reported together, and neither gets sole credit. The one exception is that the average's estimate may name a shift's twins without the shift.
2. A broken tile is missing, not zero. The check and the estimates are what they'd be if it had never been in the table.
3. I'm never told to make a tile with a combination that I've forbidden.
4. The follow-up tiles do separate the effects that they're said to separate, however much their batch drifts.
5. An estimate is what my measurements say about the effects that it names, and about no others.
6. The making order has each tile that's still to be made exactly once.
7. A result that I've entered isn't lost, and stays with the settings that its tile was made at. Their words, and a fired tile's batch, change only when I confirm it, or undo or redo that. The program never drops a gloss without naming it, or keeping it in a file if one can be written.
8. A deleted tile's number never goes to another tile, until I lay the table out afresh.
9. Adding the same amount to every gloss in one batch changes no standard error, and no estimate but the average's and the shifts'. The one exception is that with every measured tile in batch 1, it may tip a tie's last digit, or the order of equal estimates.
10. The recipe comes from the estimates as they are now. Looking at it changes nothing, and the tile that's added is the one that was shown.
11. No suggested tile or recipe goes in a batch that has a fired tile.
12. No sheet is printed from a copy whose file something else has changed.

## Other rules
These are the ones that neither SPEC.md nor README.md gives.

### The check and the estimates
- The effects, simplest first, are the average, each shift, each factor, and each pair. When they're partly mixed, the simplest get the estimates, and the others are named in each estimate that they leak into.
- The estimates are grouped by what the measured tiles can tell apart.
- A shift's column is plus for its own tiles and minus for the rest. Each shift leads an estimate of its own. Estimates lists those under the average, in order and without bars, and names the base once an unbroken tile is outside batch 1.

### Editing
- In the four questions that wait for `y`, `n` or Escape cancels, and Enter does nothing. A change that's refused or alters nothing asks no question, and nor does correcting a gloss, undo or redo.
  - A gloss for a flagged tile names the tile, says that it's forbidden, and asks whether I made it.
  - Moving a fired tile shows both batches.
  - Changing a factor's name while any tile is fired, or a level's words while a tile is fired at that level, shows the old words, the new words and how many fired tiles they describe.
  - Deleting a factor names it, and says how many fired tiles lose that record.
- A refused answer leaves its dialog open, except that a gloss for a broken tile and a layout over fired tiles close theirs.
- After a gloss, the selection stays put if every later tile is flagged, or there's none.
- A broken tile takes no gloss. One that had a gloss keeps it unused, and gets it back if the mark is removed, unless `x` has erased it.
- Whatever erases or replaces a gloss shows a message with the tile, the gloss that went, any that replaced it, and that `u` brings it back, or `r` after an undo. Where no gloss is lost, there's no such message.
- A new or suggested tile gets the number after the highest that the table has had, also in a later run, and none is added if there's no such number. Deleting a tile doesn't renumber the others, and a standard design starts afresh from 1.
- A file that has no batches is all batch 1, and one that has no record of deleted numbers goes on from its highest.
- A standard design takes no notice of forbidden combinations. Its forbidden tiles are flagged, and Follow-up suggests what to make in their place.
- A new factor is low in every tile that's already there. A factor's name and levels can't be made blank.
- A factor can't be deleted if it's the last, if a forbidden combination names it, or if tiles with a gloss differ in it. That includes broken ones, since the mark can be removed.
- A forbidden combination needs at least one level, and forbidding one again changes nothing.
- Undo goes back as far as the start of this run.

### Follow-up tiles and the recipe
- Everything takes the fewest tiles that can do it in its batch. With up to 12 factors, they're chosen from every allowed tile.
- A suggestion describes the table as it would be with its tiles. It names their batch's shift only as the twin of an effect that stays mixed.
- Choosing twins that can be parted but not cleared suggests nothing, as when A = B and high A with low B is forbidden. Only Everything suggests the tile that parts them.
- Recipes are compared by the estimates before they're rounded for the screen, and an undecided factor adds nothing at either level. One that's high is marked as avoiding a forbidden combination, like a factor that's set against its estimate.
- If no factor counts, or else if every tile is forbidden, `g` says which, and shows no recipe.
- Adding the recipe closes it, and so do choosing a page, and an undo or redo that changes anything.

### The screens and the sheet
- The making order is shuffled within each batch, and stays the same until it's shuffled again. Firing, adding, moving or deleting a tile doesn't reorder the others.
- Factors are lettered by position, without I, and after Z come A2, B2 and so on.
- On the sheet, in the recipe and in the list of forbidden combinations, two levels whose words look alike get their signs, as in `thick (+)`, and if two factors' names look alike, every factor gets its letter.
- When factors are out of sight in the table or on the Order page, it says how many, and on which side. One that's partly cut off counts as out of sight. The starter's seven factors and sixteen tiles fit in 80 by 24, with their batches too.

### The file
- Whether the file has changed goes by what it holds at the time. One that's missing hasn't changed, even if it was changed and then deleted, and nor has one that's been put back as it was. One that can't be read gets a warning of its own, and no sheet. A warning stays until its cause is gone, and the order, suggestion or recipe is still shown.
- No save overwrites a changed file, and one that fails is shown and tried again. The last save writes a missing file again. A change that was undone still counts as one that this run made, and a plain quit of a run that made none exits with 0 even if the file has changed.
