// Tiles that are laid by hand, on floors whose answers are known.
import shapes
import tilings { BadTiles, Cell, Covering, ImpossibleTile, Region, Tile }
import ./helpers/floors { less, square }
import ./helpers/moves { down, up }

fn joining(x1: Int, y1: Int, x2: Int, y2: Int) -> Tile {
  Tile(Cell { x: x1, y: y1 }, Cell { x: x2, y: y2 })
}

fn new_tiles(covering: Covering, start: Covering) -> Set<Tile> {
  Set.of(covering.tiles()).difference(Set.of(start.tiles()))
}

fn eight_horizontal_tiles() -> Covering {
  tiles = List.filled_by(8, i => joining(2 * (i % 2), i / 2, 2 * (i % 2) + 1, i / 2))
  Region(:squares, square(0, 0, 4)).covering(tiles)
}

test "a tile is laid by one flip, and by none once it's there" {
  region = Region(:squares, square(0, 0, 2))
  (a, b) = (Cell { x: 0, y: 1 }, Cell { x: 0, y: 0 })
  var covering = region.lowest()
  expect covering.lay(each(Tile(a, b), Tile { dark: a, light: b })) == [up(1, 1)]
  expect covering == region.highest()
  expect covering.lay(Tile(b, a)).is_empty() and covering == region.highest()
}

test "of two results that are equally near, the higher is taken" {
  start = eight_horizontal_tiles()
  tile = joining(1, 1, 2, 1)
  var covering = copy start
  flips = covering.lay(tile)
  expect flips == [up(1, 1), up(3, 1), up(2, 1)] or flips == [up(3, 1), up(1, 1), up(2, 1)]
  expect new_tiles(covering, start)
    == Set.of([tile, joining(0, 0, 0, 1), joining(1, 0, 2, 0), joining(3, 0, 3, 1)])
}

test "a lower result is taken if it's nearer" {
  var start = eight_horizontal_tiles()
  start.flip(down(1, 2))
  tile = joining(1, 1, 2, 1)
  var covering = copy start
  expect covering.lay(tile) == [down(3, 2), down(2, 2)]
  expect new_tiles(covering, start) == Set.of([tile, joining(1, 2, 2, 2), joining(3, 1, 3, 2)])
}

test "a ring makes way as one flip, and the flips can be undone" {
  lowest = Region(:squares, less(square(0, 0, 6), square(2, 2, 2))).lowest()
  var covering = copy lowest
  flips = covering.lay(joining(0, 0, 0, 1))
  expect flips == [up(2, 2), up(1, 2), up(1, 1)] and new_tiles(covering, lowest).size == 8
  for flip in flips.reversed() { covering.flip(flip.reversed()) }
  expect covering == lowest
}

test "a lozenge is laid on a hexagon" {
  lowest = Region(:triangles, shapes.hexagon(2, 2, 2)).lowest()
  var covering = copy lowest
  flips = covering.lay(joining(2, 0, 2, 1))
  expect flips.size == 4 and Set.of(flips) == Set.of([up(5, 2), up(3, 2), up(6, 1), up(4, 1)])
  expect new_tiles(covering, lowest).size == 7
}

test "a tile has to be two neighbors in the region" {
  region = Region(:squares, square(0, 0, 2))
  var covering = region.lowest()
  expect covering.lay(joining(0, 0, 1, 1)) fails BadTiles.not_neighbors(joining(0, 0, 1, 1))
  expect covering.lay(joining(0, 0, 0, 0)) fails BadTiles.not_neighbors(joining(0, 0, 0, 0))
  expect covering.lay(joining(1, 0, 2, 0)) fails BadTiles.outside(Cell { x: 2, y: 0 })
  expect covering == region.lowest()
}

test "a tile that no covering has is refused" {
  (cells, tile) = each(
    // It would leave a cell alone at each end.
    (shapes.rectangle(4, 1), joining(1, 0, 2, 0)),
    // It would leave three cells in one room. The others can flip, though.
    (shapes.drawn("##..##\n######"), joining(1, 1, 2, 1)),
    // It would join a ring to its tail, and leave the tip alone.
    (shapes.drawn("#####\n#.#\n###"), joining(2, 0, 3, 0)),
  )

  region = Region(:squares, cells)
  start = each(region.lowest(), region.highest())
  var covering = copy start
  expect covering.lay(tile) fails ImpossibleTile { tile }
  expect covering == start
}

test "an impossible tile is put in words" {
  expect "{ImpossibleTile { tile: joining(1, 0, 2, 0) }}"
    == "no covering joins the cells (2, 0) and (1, 0)"
}

test "a tile that was laid isn't pinned" {
  region = Region(:squares, square(0, 0, 2))
  var covering = region.lowest()
  _ = covering.lay(joining(0, 0, 0, 1))
  expect covering.lay(joining(0, 0, 1, 0)) == [down(1, 1)] and covering == region.lowest()
}

test "of two cells that are outside, the one that's called dark is named" {
  region = Region(:squares, shapes.drawn("###.##\n#.#.##\n###"))
  var covering = region.lowest()
  (a, b) = (Cell { x: 7, y: 0 }, Cell { x: 8, y: 0 })
  expect covering.lay(Tile { dark: a, light: b }) fails BadTiles.outside(a)
  expect covering.lay(Tile { dark: b, light: a }) fails BadTiles.outside(b)
}
