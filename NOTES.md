# Notes

## Open questions about the spec
None.

## Rules that must always hold
1. Every cell is covered exactly once, by a tile that lies inside my region, after every flip.
2. Any region, with holes or without, is refused only when no covering exists.
3. A sample is labeled uniform only when the runs from the lowest and the highest of all the region's coverings have met under coupling from the past. With holes and no limit given, it's the answer that I'd get with a limit of a million sweeps, or a billion divided by the number of cells, rounded down, if that's more.
4. No covering is lower than the lowest, or higher than the highest, anywhere.
5. The frozen tiles are exactly those that every covering has.
6. Flips lead from any covering of my region to any other. A flip sequence can be played flip by flip, and ends at the covering that I asked for.
7. The flips of a covering are exactly its tight loops. Flipping up raises its own piece's heights inside the loop, and no others.
8. Neighboring cells disagree about a shared side only in a piece that has a hole around which heights don't come back. The seams and their jumps are the same in every covering.
9. A region without holes gets the answers that it got before the package took holes, including the samples and shuffles that come from the same random numbers.
10. Once my tile has been laid, the covering has it, and no covering that has it was fewer flips away. Of two that are equally near, I get the higher.
11. The flips that laying a tile returns, played on the covering as it was, leave the covering as it is now.
12. A tile on two neighboring cells of my region is refused exactly when no covering has it. A call that fails to lay a tile changes nothing.
13. White space in a picture is never a cell.
14. A grid, cell, point, tile, flip or corner that I write as JSON or as bytes reads back equal. Reading a cell whose coordinates are out of range fails, and doesn't panic.

## Other rules that a user would notice
- A cell that's listed twice counts once, and the order of the cells makes no difference.
- A gap that opens to the outside, even through a single corner, isn't a hole.
- Missing cells that touch, even at a single corner, are one hole.
- Asking which tiles an impossible flip would lift fails as making it would, with `ImpossibleFlip`. A possible flip's tiles come in the reading order of their dark cells.
- A picture's characters are Unicode code points. So a combining accent or a zero-width space is a cell, since neither is white space. A byte order mark at the very start is dropped.
- The empty region has one covering, with no tiles.
- Coordinates lie strictly between -2^62 and 2^62.
- The first corner of each piece, in reading order, has height 0. A point where the region is pinched has a height for each part that meets there.
- Two coverings of a region list the same points in their height maps, in the same order.
- Two coverings are of the same region if they have the same grid and cells, even if those came from separate calls.
- The number of cells that sets a sample's limit is that of the whole region, including frozen cells and pieces without holes.
- The same seed gives the same uniform sample, whatever limit it's reached under.
- If a tile that I lay has several faults, I'm told the one that `covering(tiles)` would name: first that its cells don't share a side, then that its `dark` cell is outside, and then its `light` one.
