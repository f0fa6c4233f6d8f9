// Slow, plain answers about loops and holes. Like the rest of the model, they know nothing of
// heights or blocks.
import random
import shapes
import tilings { Cell, Flip, Grid, Point, Tile }
import ./model
import ./pillars { frame, square }

// Returns a region that has a hole, and few enough coverings to list.
pub fn holed(grid: Grid, seed: u64) -> List<Cell> {
  var rng = random.new(seed)
  loop {
    (left, top) = (rng.between(-7, 1), rng.between(-4, 1))
    shape = if rng.below(3) == 0 { nested(grid, edit rng) } else { pierced(grid, edit rng) }

    // Triangles have to keep their colors, or they would point the other way.
    down = if grid is :squares { top } else { 2 * top + left % 2 }
    cells =
      Set.of(shape).map(cell => model.moved(cell, left, down)).sorted_by(cell => (cell.y, cell.x))
    if model.enclosed(grid, cells).is_empty() { continue }
    if 1 <= model.coverings(grid, cells).size <= 150 { return cells }
  }
}

// Returns a region with holes or without. A test that calls this is run with each.
pub fn each_floor(grid: Grid, seed: u64) -> List<Cell> {
  if each(false, true) { holed(grid, seed) } else { model.patch(grid, seed) }
}

// A room that lacks a few cells of each color.
fn pierced(grid: Grid, edit rng: random.Rng) -> List<Cell> {
  room = if grid is :squares { shapes.rectangle(6, 6) } else { shapes.hexagon(3, 3, 3) }
  count = rng.between(1, 3)
  gaps = rng.sample(room.filter(model.is_dark), count)
    + rng.sample(room.filter(cell => not model.is_dark(cell)), count)
  room.filter(cell => not gaps.has(cell))
}

// A ring around an island, which may be a ring too. Some loose tiles may join the two.
fn nested(grid: Grid, edit rng: random.Rng) -> List<Cell> {
  is_hollow = rng.below(2) == 0
  var cells = match grid {
    :squares => frame(0, 0, 9)
      + if is_hollow { frame(3, 3, rng.between(3, 4)) } else { square(3, 3, 2) }
    :triangles => band(4) + band(if is_hollow { 2 } else { 1 })
  }

  floor = if grid is :squares { square(0, 0, 9) } else { centered_hexagon(4) }
  for _ in 0..rng.below(16) {
    cell = floor[rng.below(floor.size)]
    other = rng.choice(model.neighbors(grid, cell)) else continue
    if not cells.has(cell) and not cells.has(other) { cells.extend([cell, other]) }
  }

  cells
}

// Its center is the point (1, 0).
fn centered_hexagon(side: Size) -> List<Cell> {
  shapes.hexagon(side, side, side).map(cell => model.moved(cell, 1 - (side | 1) - side, -side))
}

fn band(side: Size) -> List<Cell> {
  pillars.less(centered_hexagon(side), centered_hexagon(side - 1))
}

// Returns the cells that a walk from one cell can reach.
pub fn piece_of(grid: Grid, cells: [Cell], start: Cell) -> Set<Cell> {
  var piece = Set<Cell>(), waiting: List<Cell> = [start]
  while waiting.pop() is some(cell) {
    if cells.has(cell) and piece.add(cell) { waiting.append(model.neighbors(grid, cell)) }
  }

  piece
}

// The cells of a closed chain. It starts with a dark one, and each of those has a tile to the next.
pub data Loop { grid: Grid, cells: List<Cell> }

// Places are counted in twelfths, so that the center of any cell or tile is a whole number.
fn center(grid: Grid, cell: Cell) -> (Int, Int) {
  if grid is :squares { return (12 * cell.x + 6, 12 * cell.y + 6) }
  (12 * cell.x + 12, 12 * cell.y + if model.is_dark(cell) { 8 } else { 4 })
}

// Returns the parts of the line through the cells' centers.
fn Loop.line(self) -> List<((Int, Int), (Int, Int))> {
  List.filled_by(@cells.size, i => {
    (center(@grid, @cells[i]), center(@grid, @cells[(i + 1) % @cells.size]))
  })
}

// A ray from inside crosses the line an odd number of times.
fn Loop.surrounds(self, x: Int, y: Int) -> Bool {
  crossings = @line().count((((x1, y1), (x2, y2))) => {
    (y1 > y) != (y2 > y) and ((x - x1) * (y2 - y1) < (x2 - x1) * (y - y1)) == (y2 > y1)
  })

  crossings % 2 == 1
}

pub fn Loop.has_inside(self, point: Point) -> Bool { @surrounds(12 * point.x, 12 * point.y) }

// With a step of 1 these are the loop's tiles, and with -1 they're on its other links.
pub fn Loop.tiles(self, step: Int) -> Set<Tile> {
  Set.of(List.filled_by(@cells.size / 2, i => {
    Tile { dark: @cells[2 * i], light: @cells[(2 * i + step).floor_mod(@cells.size)] }
  }))
}

// usable has every tile of every covering.
fn Loop.is_tight(self, usable: Set<Tile>) -> Bool {
  links = @tiles(1).union(@tiles(-1))
  not usable.any(tile => {
    (dark, light) = (center(@grid, tile.dark), center(@grid, tile.light))
    (@cells.has(tile.dark) or @cells.has(tile.light))
      and not links.has(tile)
      and @surrounds((dark.0 + light.0) / 2, (dark.1 + light.1) / 2)
  })
}

// A loop flips up if its tiles lead clockwise from dark to light.
pub fn Loop.flip(self) -> Flip {
  points = Set.of(model.surroundings(@cells).flat_map(cell => @grid.corners(cell))).keys()
  inside = points.filter(point => @has_inside(point))
  at = inside.min_by(point => (point.y, point.x)) else panic("a loop goes around a point")
  twice_area = @line().sum((((x1, y1), (x2, y2))) => x1 * y2 - x2 * y1)
  Flip { at, direction: if twice_area > 0 { :up } else { :down } }
}

// Lists every loop of a covering, and keeps the tight ones.
pub fn tight_loops(grid: Grid, tiles: [Tile], usable: Set<Tile>) -> List<Loop> {
  var found = List<Loop>()
  for at, first in tiles {
    extend_chain(grid, tiles[at + 1..], [first.dark, first.light], edit found)
  }

  found.filter(each => each.is_tight(usable))
}

fn extend_chain(grid: Grid, tiles: [Tile], chain: [Cell], edit found: List<Loop>) {
  for next in model.neighbors(grid, chain[chain.size - 1]) {
    if next == chain[0] and chain.size > 2 { found.push(Loop { grid, cells: chain }) }
    if not chain.has(next) and tiles.first_where(tile => tile.dark == next) is some(tile) {
      extend_chain(grid, tiles, chain + [tile.dark, tile.light], edit found)
    }
  }
}
