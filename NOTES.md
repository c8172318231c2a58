# Notes

## Open questions about the spec
- **Which effects count?** The spec doesn't say. They are the average, each factor, and each pair of factors acting together. Three or more factors acting together are taken to do nothing, as is usual for so few tiles.
- **What about effects that are mixed without having identical columns,** as after two tiles break? The spec is silent. They're reported as partly mixed, and an estimate names everything that's in it.
- **What about a tile that's already in the table when its combination is forbidden?** If it has been fired, its result stands. If not, it's flagged, and left out of the check and the making order until it's changed.
- **Can follow-up tiles be compared with the first ones?** They're taken to be. A drift between the two batches would show up in the estimates as effects.

## Rules that must always hold
1. Two effects whose columns are identical or exactly opposite are always reported together, and neither gets sole credit.
2. A broken tile is missing, not zero. The check and the estimates are what they'd be if it had never been in the table.
3. I'm never told to make a tile with a combination that I've forbidden.
4. The follow-up tiles do separate the effects that they're said to separate.
5. An estimate is what my measurements say about the effects that it names, and about no others.
6. The making order has each tile that's still to be made exactly once.
7. A result that I've entered isn't lost, and stays with the settings that its tile was made at.
