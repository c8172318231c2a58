# Reviews

## 2027-01-09, at f363bd7
One bug, which needs two copies of the program on one file. I found none in the arithmetic or in the recipe's own rules.

*Fired* below is the ticket's: a new experiment in which each gloss is 50, plus 10 for high heat, 4 for a thin coat and 2 for white clay.

### Bug: a second copy prints forbidden tiles, with no warning
- **Input.** Start a new experiment and quit. Open its file in two terminals. In the first, forbid high heat with a thick coat (`6`, `n`, Space, Down, Space, Enter), and quit. In the second, press `4` and `p`.
- **Right answer.** A sheet without tiles 4, 8, 12 and 16, as `--order` prints at that moment, or else a warning that the file has changed. Rule 3 says that she's never told to make a forbidden tile, and README.md tells her that printing again is the cure for an old sheet. The owner settled that a run that changed nothing exits with 0, but not that it may print an old order in silence.
- **What it did.** It printed all sixteen tiles, the four forbidden ones among them, said nothing, and exited with 0.
- **The recipe too.** Fired, forbid high heat in the first copy. `g` in the second still says `kiln heat: 1260 °C`, with no warning.

### For the owner to decide
These follow the rules as written, but could cost a result or a firing. I saw each one.
1. **One `u` too many loses a gloss without naming it.** Fired, press `2`, `g`, `a`, `u`, `u`. The second `u` takes tile 16's gloss, and says only "Took back the last change". After `2`, `g`, `a`, there's nothing to redo, and that gloss is gone. Erasing a gloss names it. Should an undo?
2. **Closing the terminal while "Not saved" is shown loses everything unsaved.** Open two copies, shuffle in one, enter sixteen glosses in the other, and close its terminal. The only copy is the JSON that's printed to the terminal that has gone. A gloss that was saved goes the same way, with no warning at all, if an older copy has replaced the file. Should a failed last save go to a second file?
3. **Three factors acting together are credited to one.** In the starter, give 60 to the tiles in which one or all three of coat, grinding and cooling are high, and 50 to the rest. Kiln heat stands alone at +10.00 ±0.00. Only NOTES.md gave that limit, and no screen does. README.md now does.
4. **Firing the recipe can't confirm it on Estimates.** It's alone in a new batch, so its gloss all goes to that batch's shift. Fired, it should give 66. Give it 20, and only the estimate that `batch 2` leads moves, to -46.00. `g` shows the same recipe. Should README.md suggest firing an old tile beside it?
5. **A factor that was never varied stops every recipe.** Fired, add a factor. Each other factor is now the twin of its pair with the new one, so `g` says that no factor counts.
6. **Rounding can decide whether there's a recipe.** Give tile 16 50.04 and the others 50, so that each estimate is just 0.005: no factor counts. With 70.04 and 70, all seven do. Rule 9 allows a tipped last digit, but doesn't mention the recipe.

### What I tried
All of it was on the built program, in a terminal.
- 300 random studies of 1 to 8 factors, with batches, broken and unfired tiles, ties and forbidden combinations. The estimates, weights and standard errors matched exact fractions, each recipe matched trying every tile, `a` added the one shown, and suggested tiles cleared what they promised.
- 42 studies of 9 to 22 factors, through up to three rounds of follow-up and more broken tiles. The clear effects matched arithmetic modulo a large prime.
- 30 factors in 469 tiles, where opening and editing took under a second. Recipes for up to 60 factors and 80 combinations did too, so I didn't meet the slow case that README.md gives.
- Files that were empty, cut short, doubled, linked, piped, deleted or replaced while open, or in a missing folder. Ctrl-C, and closing the terminal just after an edit.
- Odd numbers, pasted text, wide and control characters, words that look alike, the mouse in a dialog, and 15,000 random keys at sizes from 1 by 1 up. Nothing panicked.

## 2027-01-09, again, at 3625579
I found no new bug. The code is as it was for the review above, so its bug and its six points are still open. *Fired* means the same here.

### For the owner to decide
These follow the rules as written. I saw each one. The first three can give wrong estimates with no warning.
1. **Marking breaks before measuring puts the follow-up in the batch that's already fired.** In a new experiment, mark tiles 7 and 13 as broken, as she would on opening the kiln. Everything suggests 15 tiles *in batch 1*. Add them, and give every unbroken tile its Fired gloss, plus 10 for the new ones, which come from a later firing. BF stands alone at -11.41, though no pair does anything, and the recipe has buff clay. If the first glosses are entered before asking, it suggests 16 tiles in batch 2, the shift is +10.00, and the recipe is right. A break counts as fired everywhere else. Should it also close its batch to suggested tiles?
2. **Remaking a broken tile with `n` does the same.** Fired, mark tiles 7 and 13 as broken, and press `n` on 13. The copy is in batch 1, and the table shows no batches. Give it 74, which is its 54 plus a drift of 20. Soak and cooling stand alone at +5.00, clay goes from +2.00 to -3.00, and the recipe changes in all three. No tile is spare, so no standard error hints at it. With `m`, `2` first, those three are undecided. Should `n` say that its copy joins a fired batch?
3. **Entering glosses in a row stops on a tile that was never made.** In a new experiment, forbid high heat with a thick coat, so that the sheet leaves out tile 4. Enter three glosses. The selection moves on to tile 4, which takes the next gloss, meant for tile 5, with no question. Its `forbidden` flag goes, and it counts as measured. Should the selection skip such a tile, or the program ask?
4. **Above twelve factors, Everything can miss effects that an allowed tile would clear.** Take 14 factors and no tiles, and forbid `A+ G-`, `A- E+ K-`, `K+ L-`, `E- F+` and `G+ H-`. Add Everything's 100 tiles. It then suggests no more, and says that no tiles "that were tried" can clear AE, AF, EK and FK, among others. One allowed tile clears those four: A, E, G, H, K and L high, and the rest low. The wording is honest, but she may give up on them. It fell one tile short in 2 of 90 random studies of 13 to 15 factors.

### What I tried
All of it was on the built program, in a terminal.
- 1,487 suggestions in 300 random studies of 2 to 7 factors, with batches, breaks and forbidden combinations, against arithmetic modulo a large prime. Everything took the fewest tiles, each tile for a chosen effect was needed, and "No allowed tiles can clear" was true. The check's "Factor error" matched exact fractions.
- 120 runs of 80 random edits, sent in one burst, against a model of the rules in NOTES.md. They covered levels, glosses, breaks, batches, tile numbers, factors, forbidden combinations, the `y` questions, undo and redo. Each saved file matched.
- Rule 11, against a build of 7f07518, from before batches. The check, the estimates and the order were the same in 40 studies.
- All 80 standard designs for 1 to 20 factors. No two factors are twins, and no factor is a pair's twin once there are at least twice as many tiles as factors.
- Hand-edited files with unknown or repeated keys, tiles out of order, bad glosses, levels or combinations, or another encoding. Each was refused. The JSON from a failed last save can be read back.
- Long and odd file names, a link to a missing file, redirected input and output, no colors, Ctrl-Z, the wheel, narrow screens, and a date as a batch.
- Follow-up at size. Everything took half a second for 31 factors, 3 seconds for 40 and 10 for 50.
