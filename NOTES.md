# Notes

## Open questions about the spec
- **What happens to a region that does have a hole?** The spec asks for regions without holes, and also says that a region is refused only when no covering exists. A ring may have coverings, but flips can't lead from each to every other, so its samples wouldn't be uniform. It's taken as input that the spec rules out, and fails with `has_hole`, which says nothing of whether it can be covered. The alternative is to cover it by a general matching, and offer no heights, flip sequences or samples for it.
- **What is a frozen area?** It's taken to be a patch of the tiles that all coverings share. The brickwork in the corners of a random Aztec diamond is often called frozen too, but it's only very likely, so it doesn't count here.
- **In what form do the random numbers come?** As a generator for shuffling, and as one 64-bit seed for a sample, since coupling from the past has to read the same numbers again and again.

## Rules that must always hold
1. Every cell is covered exactly once, by a tile that lies inside my region, after every flip.
2. My region, if it has no hole, is refused only when no covering exists.
3. A sample is labeled uniform only when the runs from the lowest and the highest covering have met under coupling from the past.
4. No covering is lower than the lowest, or higher than the highest, anywhere.
5. The frozen tiles are exactly those that every covering has.
6. A flip sequence can be played flip by flip, and ends at the covering that I asked for.

## Other rules that a user would notice
- A cell that's listed twice counts once, and the order of the cells makes no difference.
- A gap that opens to the outside, even through a single corner, isn't a hole.
- A region that has a hole fails with `has_hole`, even if it couldn't be covered either.
- The empty region has one covering, with no tiles.
- Coordinates lie strictly between -2^62 and 2^62.
- The first corner of each piece, in reading order, has height 0. A point where the region is pinched has a height for each part that meets there.
- Two coverings are of the same region if they have the same grid and cells, even if those came from separate calls.
- The same seed gives the same uniform sample, whatever limit it's reached under.
