// Floors with holes whose answers are known.
import shapes
import tilings { Cell, Covering, Grid, ImpossibleFlip, Point, Region, Tile }
import ./helpers/floors { frame, less, square }
import ./helpers/model
import ./helpers/moves { explore, up }

fn heights_at(covering: Covering, x: Int, y: Int) -> List<Int> {
  covering.height_map().filter(corner => corner.point == Point { x, y }).map(each => each.height)
}

fn repeats_a_point(covering: Covering) -> Bool {
  corners = covering.height_map()
  Set.of(corners.map(corner => corner.point)).size < corners.size
}

test "the ring around one missing cell turns as a whole, and has a seam" {
  region = Region(:squares, frame(0, 0, 3))
  [a, b, c, d, e, f, g, h] = region.cells() else panic("there are eight cells")
  var covering = region.lowest()
  expect explore(covering).size == 2 and region.frozen_tiles().is_empty()
  expect repeats_a_point(covering)
  expect covering.tiles() == [Tile(a, b), Tile(c, e), Tile(f, d), Tile(h, g)]
  expect covering.flips() == [up(1, 1)] and covering.lifted_by(up(1, 1)) == covering.tiles()
  for flip in [up(1, 1).reversed(), up(2, 2)] {
    expect covering.flip(flip) fails ImpossibleFlip { flip }
    expect covering == region.lowest()
  }

  covering.flip(up(1, 1))
  expect covering == region.highest()
}

test "a pillar of four cells has no seam, and rises by two flips" {
  region = Region(:squares, less(square(0, 0, 6), square(2, 2, 2)))
  (lowest, highest) = (region.lowest(), region.highest())
  expect explore(lowest).size == 1444 and not repeats_a_point(lowest)
  expect lowest.flips() == [up(2, 2)] and lowest.lifted_by(up(2, 2)).size == 6
  expect heights_at(lowest, 2, 2) == [-4] and heights_at(highest, 2, 2) == [4]
  expect lowest.distance_to(highest) == 18 and lowest.flips_to(highest).size == 18
}

test "a hexagon that lacks its middle has a ring of nine lozenges" {
  center = Point { x: 6, y: 3 }
  cells = shapes.hexagon(3, 3, 3).filter(cell => not Grid.triangles.corners(cell).has(center))
  region = Region(:triangles, cells)
  lowest = region.lowest()
  expect explore(lowest).size == 200 and lowest.distance_to(region.highest()) == 14
  expect lowest.flips() == [up(5, 2)] and lowest.lifted_by(up(5, 2)).size == 9
}

test "pillars can freeze the floor between them" {
  region = Region(:squares, shapes.drawn("############\n#.#.####.#.#\n############"))
  all = explore(region.lowest())
  expect all.size == 4
  for covering in all {
    expect covering.flips().map(flip => flip.at) == [Point { x: 1, y: 1 }, Point { x: 10, y: 1 }]
  }

  frozen = region.frozen_tiles()
  expect frozen.size == 8 and region.frozen_areas() == [frozen]
  expect model.covers(:squares, region.cells().filter(cell => 3 <= cell.x <= 8), frozen)
}

test "a ring raises another ring of its piece that's inside it" {
  joint = Tile(Cell { x: 1, y: 4 }, Cell { x: 2, y: 4 })
  region = Region(:squares, frame(0, 0, 10) + frame(3, 3, 4) + [joint.dark, joint.light])
  (lowest, highest) = (region.lowest(), region.highest())
  expect explore(lowest).size == 4 and region.frozen_tiles() == [joint]
  expect lowest.flips() == [up(1, 1), up(4, 4)] and lowest.distance_to(highest) == 2
  expect heights_at(lowest, 4, 4) == [-4] and heights_at(highest, 4, 4) == [4]

  var outer = copy lowest, inner = copy lowest
  expect lowest.lifted_by(up(1, 1)).size == 18 and lowest.lifted_by(up(4, 4)).size == 6
  outer.flip(up(1, 1))
  inner.flip(up(4, 4))
  expect heights_at(outer, 4, 4) == [0] and heights_at(inner, 4, 4) == [0]
  expect outer.distance_to(inner) == 2
}

test "a ring leaves alone another piece that's inside it" {
  var covering = Region(:squares, frame(0, 0, 10) + frame(3, 3, 4)).lowest()
  before = heights_at(covering, 4, 4)
  covering.flip(up(1, 1))
  expect heights_at(covering, 3, 3) == [0] and heights_at(covering, 4, 4) == before
}

test "a ring and a separate room each have a flip" {
  region = Region(:squares, shapes.drawn("###.##\n#.#.##\n###"))
  expect region.frozen_tiles().is_empty()
  expect region.lowest().flips_to(region.highest()) == [up(1, 1), up(5, 1)]
}

test "a hall with four pillars is sampled, unless the limit comes first" {
  pillars = square(10, 8, 2) + square(28, 8, 2) + square(10, 20, 2) + square(28, 20, 2)
  cells = less(shapes.rectangle(40, 30), pillars)
  region = Region(:squares, cells)
  expect region.sample(1) is :uniform(covering) and model.covers(:squares, cells, covering.tiles())
  expect region.sample(1, 1) is :unmet(biased) and model.covers(:squares, cells, biased.tiles())
}

test "the heights inside three rings move with each of them" {
  joints = square(1, 7, 1) + square(2, 7, 1) + square(4, 7, 1) + square(5, 7, 1)
  var covering =
    Region(:squares, frame(0, 0, 15) + frame(3, 3, 9) + frame(6, 6, 3) + joints).lowest()
  expect covering.flips() == [up(1, 1), up(4, 4), up(7, 7)]
  for flip in covering.flips() {
    before = heights_at(covering, 7, 7)[0]
    covering.flip(flip)
    expect heights_at(covering, 7, 7) == [before + 4]
  }
}

// This is what README.md suggests for a large hole.
test "a path of fixed tiles opens a hole whose runs don't meet" {
  cells = less(square(0, 0, 40), square(10, 10, 20))
  region = Region(:squares, cells)
  :unmet(draft) = region.sample(1, 4000) else panic("the hole is too large for that")
  path =
    draft.tiles().filter(tile => [tile.dark, tile.light].any(cell => cell.x < 10 and cell.y == 20))

  opened = Region(:squares, less(cells, path.flat_map(tile => [tile.dark, tile.light])))
  expect opened.sample(1, 4000) is :uniform(rest)
    and model.covers(:squares, cells, rest.tiles() + path)
}
