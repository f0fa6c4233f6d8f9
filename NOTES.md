# Notes

## Rules that must always hold
- **Covering.** Every cell is covered exactly once, by a tile that lies inside my region, after every flip.
- **Refusal.** Any region, with holes or without, is refused only when no covering exists.
- **Samples.** A sample is labeled uniform only when the runs from the lowest and the highest of all the region's coverings have met under coupling from the past. With holes and no limit given, it's the answer that I'd get with a limit of a million sweeps, or a billion divided by the number of cells, rounded down, if that's more.
- **Extremes.** No covering is lower than the lowest, or higher than the highest, anywhere.
- **Frozen tiles.** The frozen tiles are exactly those that every covering has.
- **Flips.** The flips of a covering are exactly its tight loops, and flipping up raises its own piece's heights inside the loop, and no others. Flips lead from any covering of my region to any other. A flip sequence can be played flip by flip, and ends at the covering that I asked for.
- **Seams.** Neighboring cells disagree about a shared side only in a piece that has a hole around which heights don't come back. The seams and their jumps are the same in every covering.
- **Laying a tile.** A tile on two neighboring cells of my region is refused exactly when no covering has it, and a call that fails changes nothing. Otherwise I get the covering with that tile that's the fewest flips away, or the higher of two that are equally near. The flips that I'm given, played on the covering as it was, leave it as it is now.
- **Pictures.** White space in a picture is never a cell.
- **Saving.** A grid, cell, point, tile, flip or corner that I write as JSON or as bytes reads back equal. Reading a cell whose coordinates are out of range fails, and doesn't panic.

## Other rules that a user would notice
- A cell that's listed twice counts once, and the order of the cells makes no difference.
- Missing cells that touch, even at a single corner, are one gap. A gap that opens to the outside, even through a single corner, isn't a hole.
- Asking which tiles an impossible flip would lift fails as making it would, with `ImpossibleFlip`. A possible flip's tiles come in the reading order of their dark cells.
- A picture's characters are Unicode code points. So a combining accent or a zero-width space is a cell, since neither is white space. A byte order mark at the very start is dropped.
- The empty region has one covering, with no tiles.
- The first corner of each piece, in reading order, has height 0. A point where the region is pinched has a height for each part that meets there. Two coverings of a region list the same points in their height maps, in the same order.
- The number of cells that sets a sample's limit is that of the whole region, including frozen cells and pieces without holes.
- The same seed gives the same uniform sample, whatever limit it's reached under.
- If a tile that I lay has several faults, I'm told the one that `covering(tiles)` would name: first that its cells don't share a side, then that its `dark` cell is outside, and then its `light` one.
