// Regions that are grown a tile at a time. They're too large for the model to list their coverings,
// but one is known, and their borders wind and pinch far more than a box's.
import random
import tilings { Cell, Grid, Region, Tile }
import ./helpers/checks { expect_between_extremes }
import ./helpers/model

fn check_accepted(region: Region, tiles: [Tile]) {
  covering = region.covering(tiles)
  expect Set.of(covering.tiles()) == Set.of(tiles)
  expect region.frozen_tiles().all(tile => tiles.has(tile))
  expect_between_extremes(region, [covering])

  var walker = region.highest()
  for flip in walker.flips_to(covering) { walker.flip(flip) }
  expect walker == covering

  // The known covering has each of these tiles, so none is refused or is farther away than it.
  var touched = region.lowest()
  for tile in tiles {
    farthest = touched.distance_to(covering)
    expect touched.lay(tile).size <= farthest and touched.tile_at(tile.dark) == tile
  }
}

test "a region that's made of tiles is never refused" (grid: Grid, seed: u64) {
  may_have_holes = each(false, true)
  var rng = random.new(seed), tiles = List<Tile>(), cells = List<Cell>()
  for _ in 0..150 {
    // A step of two cells sometimes starts a new piece, or one that touches at a corner.
    near = rng.choice(cells) else Cell { x: 0, y: 0 }
    first = model.moved(near, rng.between(-2, 2), rng.between(-1, 1))
    second = rng.choice(model.neighbors(grid, first)) else panic("every cell has neighbors")
    if cells.has(first) or cells.has(second) { continue }

    grown = cells + [first, second]
    if not may_have_holes and not model.enclosed(grid, grown).is_empty() { continue }
    cells = grown
    tiles.push(Tile(first, second))
    check_accepted(Region(grid, cells), tiles)
  }
}
