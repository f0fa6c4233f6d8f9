// Compares the flips and heights of regions that have holes with the model's loops.
import tilings { Cell, Corner, Covering, Grid, Region }
import ./helpers/checks {
  expect_between_extremes, expect_every_covering, expect_unlisted_flips_fail,
}
import ./helpers/floors
import ./helpers/loops { Loop }
import ./helpers/model
import ./helpers/moves { explore }

fn corners(covering: Covering, cell: Cell) -> List<Corner> {
  covering.corners_of(cell) else panic("the cell is in the region")
}

fn check_turn(start: Covering, turn: Loop) {
  (grid, cells, flip) = (start.grid(), start.cells(), turn.flip())
  lifted = turn.tiles(1)
  expect start.lifted_by(flip) == start.tiles().filter(tile => lifted.has(tile))

  var covering = copy start
  covering.flip(flip)
  expect Set.of(covering.tiles()) == Set.of(start.tiles()).difference(lifted).union(turn.tiles(-1))
  expect model.covers(grid, cells, covering.tiles())

  piece = loops.piece_of(grid, cells, turn.cells[0])
  rise = if flip.direction is :up { grid.side_count } else { -grid.side_count }
  inside = Set.of(start.height_map().map(each => each.point).filter(at => turn.has_inside(at)))
  for cell in cells {
    expect corners(covering, cell) == corners(start, cell).map(corner => {
      moves = piece.has(cell) and inside.has(corner.point)
      Corner { ..corner, height: corner.height + Int(moves) * rise }
    })
  }

  covering.flip(flip.reversed())
  expect covering == start
}

test "the flips are the tight loops, and each moves what's inside it" (
  grid: Grid,
  seed: u64,
  pick: u8,
) {
  cells = floors.holed(grid, seed)
  all = model.coverings(grid, cells)
  tiles = all[Int(pick) % all.size].keys()
  start = Region(grid, cells).covering(tiles)
  tight = loops.tight_loops(grid, tiles, Set.of(all.flat_map(each => each.keys())))
  flips = tight.map(each => each.flip()).sorted_by(flip => (flip.at.y, flip.at.x))
  expect start.flips() == flips
  for turn in tight { check_turn(start, turn) }
  expect_unlisted_flips_fail(start)
}

test "flips lead to every covering, and each lies between the extremes" (grid: Grid, seed: u64) {
  cells = floors.holed(grid, seed)
  region = Region(grid, cells)
  reached = explore(region.lowest())
  expect_every_covering(grid, cells, reached)
  expect_between_extremes(region, reached)
  for covering in reached { expect region.covering(covering.tiles()) == covering }
}
