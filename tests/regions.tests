import random
import shapes
import tilings { Bottleneck, Cell, Grid, Region, Tile }
import ./helpers/model { Sketch }

fn check_verdict(grid: Grid, cells: [Cell]) {
  region = Region(grid, cells) catch :no_covering(reason) {
    expect model.coverings(grid, cells).is_empty()
    expect Set.of(reason.cells).size > reason.neighbors.size
    expect Set.of(cells).has_all(Set.of(reason.cells + reason.neighbors))
    reached = reason.cells.flat_map(cell => model.neighbors(grid, cell))
    expect reached.all(cell => reason.neighbors.has(cell) or not cells.has(cell))
    return
  }

  expect region.cells() == cells and region.grid() == grid
  expect model.covers(grid, cells, region.lowest().tiles())
  expect model.covers(grid, cells, region.highest().tiles())
}

test "every region in a small box is covered, unless it can't be" {
  grid = each(Grid.all)
  for bits in 0..1 << 12 { check_verdict(grid, model.subset(4, 3, bits)) }
}

test "a larger region is covered, unless it can't be" (sketch: Sketch) {
  check_verdict(sketch.grid, sketch.cells())
}

// Most regions that can't be covered just have too much of one color, which is easy to see.
test "a region with even colors is covered, unless it can't be" (grid: Grid, seed: u64) {
  var rng = random.new(seed)
  box = model.random_box(edit rng)
  for count in 6..15 {
    dark = rng.sample(box.filter(model.is_dark), count)
    light = rng.sample(box.filter(cell => not model.is_dark(cell)), count)
    check_verdict(grid, box.filter(cell => dark.has(cell) or light.has(cell)))
  }
}

fn refusal_text(cells: [Cell]) -> Text {
  _ = Region(:squares, cells) catch refusal { return "{refusal}" }
  "accepted"
}

test "a refusal says where the trouble is" {
  mutilated = shapes.rectangle(8, 8)[1..63]
  expect refusal_text(mutilated)
    == "no covering exists: some cells, from (1, 0) on, outnumber their neighbors 32 to 30"
  expect refusal_text(shapes.drawn(".#..#.\n######"))
    == "no covering exists: some cells, from (1, 0) on, outnumber their neighbors 2 to 1"
}

test "the empty region has one covering, with no tiles" {
  region = Region(each(Grid.all), [])
  expect region.lowest().tiles().is_empty() and region.highest().tiles().is_empty()
}

test "a region may be anywhere, and its pieces any distance apart" {
  far = (1 << 62) - 1
  left = Tile(Cell { x: -far, y: -far }, Cell { x: 1 - far, y: -far })
  right = Tile(Cell { x: far, y: far }, Cell { x: far - 1, y: far })
  covering = Region(each(Grid.all), [right.dark, left.dark, left.light, right.light]).lowest()
  expect covering.tiles() == [left, right]
  expect covering.tile_at(right.light) == right and covering.tile_at(Cell { x: 0, y: 0 }) is none
}

test "every chessboard that lacks one dark and one light cell is covered" {
  board = shapes.rectangle(8, 8)
  for dark in board.filter(model.is_dark) {
    for light in board.filter(cell => not model.is_dark(cell)) {
      cells = board.filter(cell => cell != dark and cell != light)
      expect model.covers(:squares, cells, Region(:squares, cells).lowest().tiles())
    }
  }
}

test "a floor with pillars and even colors may have a bottleneck" {
  cells = shapes.drawn("##############\n##.#.####.#.##\n##############")
  expect cells.count(model.is_dark) == 19 and cells.size == 38
  crowded = shapes.drawn("#.#.\n.#.#\n#.#.")
  neighbors = shapes.drawn(".#.#\n#...\n.#.#")
  expect Region(:squares, cells) fails :no_covering(Bottleneck { cells: crowded, neighbors })
  check_verdict(:squares, cells)
}
