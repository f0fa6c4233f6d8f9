import shapes
import tilings { BadTiles, Cell, Grid, Region, Tile }
import ./helpers/floors
import ./helpers/moves { explore }

test "a covering is rebuilt from its tiles, in any order" (grid: Grid, seed: u64) {
  region = Region(grid, floors.each_floor(grid, seed))
  for covering in explore(region.lowest()) {
    expect region.covering(covering.tiles()) == covering
    backward = covering.tiles().reversed().map(tile => Tile { dark: tile.light, light: tile.dark })
    expect region.covering(backward) == covering
  }
}

test "tiles that aren't a covering are refused, with the reason" {
  region = Region(:squares, shapes.rectangle(2, 2))
  [a, b, c, d] = region.cells() else panic("there are four cells")
  beyond = Cell { x: 2, y: 0 }
  expect region.covering([Tile(a, d), Tile(b, c)]) fails :not_neighbors(Tile(a, d))
  expect region.covering([Tile(a, a)]) fails :not_neighbors(Tile(a, a))
  expect region.covering([Tile(b, beyond)]) fails :outside(beyond)
  expect region.covering([Tile { dark: b, light: beyond }]) fails :outside(beyond)
  expect region.covering([Tile(a, b), Tile(b, d)]) fails :covered_twice(b)
  expect region.covering([Tile(a, b), Tile(c, d), Tile(a, b)]) fails :covered_twice(a)
  expect region.covering([Tile(a, b)]) fails :uncovered(c)
}

test "triangles that meet tip to tip aren't a lozenge" {
  region = Region(:triangles, shapes.hexagon(1, 1, 1))
  tile = Tile(Cell { x: 1, y: 0 }, Cell { x: 1, y: 1 })
  expect region.covering([tile]) fails :not_neighbors(tile)
}

test "each kind of bad tile is put in words" {
  (a, b) = (Cell { x: 0, y: 0 }, Cell { x: -1, y: 2 })
  expect "{BadTiles.not_neighbors(Tile(a, b))}" == "the cells (0, 0) and (-1, 2) don't share a side"
  expect "{BadTiles.outside(b)}" == "the cell (-1, 2) is outside the region"
  expect "{BadTiles.covered_twice(a)}" == "the cell (0, 0) is covered twice"
  expect "{BadTiles.uncovered(a)}" == "the cell (0, 0) isn't covered"
}
