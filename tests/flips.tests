import random
import shapes
import tilings { Corner, Flip, Grid, ImpossibleFlip, Point, Region, Tile }
import ./helpers/checks {
  expect_between_extremes, expect_every_covering, expect_unlisted_flips_fail,
}
import ./helpers/model
import ./helpers/moves { explore }

test "a flip turns two dominoes" {
  region = Region(:squares, shapes.rectangle(2, 2))
  [a, b, c, d] = region.cells() else panic("there are four cells")
  var covering = region.lowest()
  flip = Flip { at: Point { x: 1, y: 1 }, direction: :up }
  expect covering.tiles() == [Tile(a, b), Tile(c, d)] and covering.flips() == [flip]
  expect covering.height_map().map(corner => corner.height) == [0, 1, 0, -1, -2, -1, 0, 1, 0]

  covering.flip(flip)
  expect covering.tiles() == [Tile(a, c), Tile(b, d)] and covering == region.highest()
  expect covering.height_map()[4] == Corner { point: flip.at, height: 2 }

  covering.flip(flip.reversed())
  expect covering == region.lowest()
}

test "flips lead to every covering, and to nothing else" (grid: Grid, seed: u64) {
  cells = model.patch(grid, seed)
  expect_every_covering(grid, cells, explore(Region(grid, cells).lowest()))
}

test "flips lead to all of a hexagon's coverings" {
  expect explore(Region(:triangles, shapes.hexagon(3, 3, 3)).highest()).size == 980
}

test "every covering lies between the lowest and the highest" (grid: Grid, seed: u64) {
  region = Region(grid, model.patch(grid, seed))
  expect_between_extremes(region, explore(region.lowest()))
}

test "a flip changes only its own point and the tiles around it" (
  grid: Grid,
  seed: u64,
  picks: List<u8>,
) {
  var covering = Region(grid, model.patch(grid, seed)).highest()
  for pick in picks {
    flips = covering.flips()
    if flips.is_empty() { break }
    flip = flips[Int(pick) % flips.size]
    before = covering
    covering.flip(flip)

    expect before.lifted_by(flip) == before.tiles().filter(tile => not covering.tiles().has(tile))
    added = Set.of(covering.tiles()).difference(Set.of(before.tiles()))
    expect added.size == if grid is :squares { 2 } else { 3 }
    expect added.all(tile => [tile.dark, tile.light].all(cell => grid.corners(cell).has(flip.at)))

    rise = if flip.direction is :up { grid.side_count } else { -grid.side_count }
    expect covering.height_map() == before.height_map().map(corner => {
      if corner.point == flip.at {
        Corner { ..corner, height: corner.height + rise }
      } else {
        corner
      }
    })

    var undone = copy covering
    undone.flip(flip.reversed())
    expect undone == before
  }
}

test "flips and heights are listed in reading order, and no flip twice" (grid: Grid, seed: u64) {
  var covering = Region(grid, model.patch(grid, seed)).lowest(), rng = random.new(seed)
  covering.shuffle(edit rng, 5)
  flips = covering.flips().map(flip => (flip.at.y, flip.at.x))
  expect flips.is_sorted() and Set.of(flips).size == flips.size

  corners = covering.height_map()
  expect corners.map(corner => (corner.point.y, corner.point.x)).is_sorted()
  expect Set.of(corners)
    == Set.of(covering.cells().flat_map(cell => covering.corners_of(cell) else []))
}

test "each piece's first corner has height 0" {
  grid = each(Grid.all)
  covering = Region(grid, shapes.drawn("##....##\n........\n...##...")).highest()
  for tile in covering.tiles() {
    corners = [tile.dark, tile.light].flat_map(cell => covering.corners_of(cell) else [])
    expect corners.min_by(corner => (corner.point.y, corner.point.x))?.height == 0
  }
}

test "a flip that isn't listed fails, and changes nothing" (grid: Grid, seed: u64) {
  expect_unlisted_flips_fail(Region(grid, model.patch(grid, seed)).lowest())
}

test "the height drops across a tile, and rises by 1 elsewhere" (grid: Grid, seed: u64) {
  region = Region(grid, model.patch(grid, seed))
  covering = region.highest()
  for cell in model.surroundings(region.cells()) {
    is_outside = not region.cells().has(cell)
    expect (covering.corners_of(cell) is none) == is_outside
    expect (covering.tile_at(cell) is none) == is_outside
  }

  for cell in region.cells() {
    corners = covering.corners_of(cell) else panic("the cell is in the region")
    tile = covering.tile_at(cell) else panic("the cell is in the region")
    other = grid.corners(if tile.dark == cell { tile.light } else { tile.dark })
    expect corners.map(corner => corner.point) == grid.corners(cell)
    for i, from in corners {
      to = corners[(i + 1) % corners.size]
      is_crossed = other.has(from.point) and other.has(to.point)
      expect to.height - from.height == if is_crossed { 1 - grid.side_count } else { 1 }
    }
  }
}

test "a pinched point can have two heights" {
  covering = Region(:squares, shapes.drawn("###\n#.#\n.##\n.#.")).lowest()
  pinched = covering.height_map().filter(corner => corner.point == Point { x: 1, y: 2 })
  expect pinched.map(corner => corner.height).sorted() == [1, 5]
}

test "an impossible flip is put in words" {
  flip = Flip { at: Point { x: 3, y: -1 }, direction: :down }
  expect "{ImpossibleFlip { flip }}" == "no tiles can flip down at (3, -1)"
}
