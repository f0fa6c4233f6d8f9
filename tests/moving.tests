// A region behaves the same wherever it is, out to the very ends of the coordinates.
import shapes
import tilings { BadTiles, Cell, Corner, Flip, Grid, ImpossibleFlip, Point, Region, Tile }
import ../test/helpers { uniform_sample }
import ./helpers/model

// The two add up to an even number, so that each cell keeps its color.
data Shift { right: Int, down: Int }

fn Shift.cell(self, cell: Cell) -> Cell { model.moved(cell, @right, @down) }

fn Shift.point(self, point: Point) -> Point { Point { x: point.x + @right, y: point.y + @down } }

fn Shift.tiles(self, tiles: [Tile]) -> List<Tile> {
  tiles.map(tile => Tile { dark: @cell(tile.dark), light: @cell(tile.light) })
}

fn Shift.flips(self, flips: [Flip]) -> List<Flip> {
  flips.map(flip => Flip { ..flip, at: @point(flip.at) })
}

// Each fills a box of 9 by 5 cells from side to side, and has both frozen tiles and flips.
fn house(grid: Grid) -> List<Cell> {
  match grid {
    :squares => shapes.drawn("##....###\n#########\n##...####\n......###\n......###")
    :triangles => shapes.drawn("..AVAVA..\n.AVAVAVA.\n.VAVAVAV.\n..VAVAV..\nAV.....VA")
  }
}

const farthest = (1 << 62) - 1

test "moving a region moves all of its answers with it" {
  grid = each(Grid.all)
  shift = Shift {
    right: each(-farthest, -21, -3, 1, farthest - 8),
    down: each(-farthest, -21, -3, 1, farthest - 4),
  }

  home = Region(grid, house(grid))
  away = Region(grid, house(grid).map(cell => shift.cell(cell)))
  expect not home.frozen_tiles().is_empty() and home.lowest() != home.highest()
  expect away.frozen_tiles() == shift.tiles(home.frozen_tiles())
  expect away.frozen_areas() == home.frozen_areas().map(area => shift.tiles(area))

  here = uniform_sample(home, 1)
  there = uniform_sample(away, 1)
  expect there.tiles() == shift.tiles(here.tiles()) and away.covering(there.tiles()) == there
  expect there.flips() == shift.flips(here.flips())
  expect there.height_map()
    == here.height_map().map(corner => Corner { ..corner, point: shift.point(corner.point) })

  var covering = away.lowest()
  route = covering.flips_to(away.highest())
  expect route == shift.flips(home.lowest().flips_to(home.highest()))
  for flip in route { covering.flip(flip) }
  expect covering.tiles() == shift.tiles(home.highest().tiles())
}

test "a tile is laid in the same way at the far ends of the coordinates" {
  grid = each(Grid.all)
  shift = Shift { right: each(-farthest, farthest - 8), down: each(-farthest, farthest - 4) }
  home = Region(grid, house(grid))
  var here = home.lowest()
  var there = Region(grid, house(grid).map(cell => shift.cell(cell))).lowest()
  tiles = home.highest().tiles()
  for i, moved in shift.tiles(tiles) { expect there.lay(moved) == shift.flips(here.lay(tiles[i])) }
  expect there.tiles() == shift.tiles(here.tiles()) and here != home.lowest()
}

test "a tile from one end of the coordinates to the other fails" {
  var covering = Region(:squares, shapes.rectangle(2, 2)).lowest()
  dark = Cell { x: -farthest, y: -farthest }
  tile = Tile { dark, light: each(Cell { ..dark, x: farthest }, Cell { ..dark, y: farthest }) }
  expect covering.lay(tile) fails BadTiles.not_neighbors(tile)
}

test "a flip at the far end of the numbers fails" {
  var covering = Region(:squares, shapes.rectangle(2, 2)).lowest()
  at = Point {
    x: each(Int.min_value(), 1, Int.max_value()),
    y: each(Int.min_value(), -1, Int.max_value()),
  }

  flip = Flip { at, direction: :up }
  expect covering.flip(flip) fails ImpossibleFlip { flip }
}
