// Checks that hold for every region, with holes or without.
import tilings { Cell, Covering, Direction, Flip, Grid, ImpossibleFlip, Point, Region }
import ./model

// Tries each flip at or near the region that the covering doesn't list.
pub fn expect_unlisted_flips_fail(start: Covering) {
  listed = start.flips()
  var covering = copy start
  for cell in model.surroundings(model.surroundings(start.cells())) {
    for direction in Direction.all {
      flip = Flip { at: Point { x: cell.x, y: cell.y }, direction }
      if listed.has(flip) { continue }
      expect covering.flip(flip) fails ImpossibleFlip { flip }
      expect covering.lifted_by(flip) fails ImpossibleFlip { flip }
      expect covering == start
    }
  }
}

// Compares some coverings, which all differ, with all those that the model finds.
pub fn expect_every_covering(grid: Grid, cells: [Cell], coverings: [Covering]) {
  expected = model.coverings(grid, cells)
  expect coverings.size == expected.size
  for covering in coverings {
    expect model.covers(grid, cells, covering.tiles()) and expected.has(Set.of(covering.tiles()))
  }
}

pub fn expect_between_extremes(region: Region, coverings: [Covering]) {
  (low, high) = (region.lowest().height_map(), region.highest().height_map())
  for covering in coverings {
    for i, corner in covering.height_map() {
      expect low[i].point == corner.point and low[i].height <= corner.height <= high[i].height
    }
  }
}
