// Slow, plain answers about loops and holes. Like the rest of the model, they know nothing of
// heights or blocks.
import tilings { Cell, Flip, Grid, Point, Tile }
import ./model

// Returns the cells that a walk from one cell can reach.
pub fn piece_of(grid: Grid, cells: [Cell], start: Cell) -> Set<Cell> {
  var piece = Set<Cell>(), waiting: List<Cell> = [start]
  while waiting.pop() is some(cell) {
    if cells.has(cell) and piece.add(cell) { waiting.append(model.neighbors(grid, cell)) }
  }

  piece
}

// The cells of a closed chain. It starts with a dark one, and each of those has a tile to the next.
pub data Loop { grid: Grid, cells: List<Cell> }

// Places are counted in twelfths, so that the center of any cell or tile is a whole number.
fn center(grid: Grid, cell: Cell) -> (Int, Int) {
  if grid is :squares { return (12 * cell.x + 6, 12 * cell.y + 6) }
  (12 * cell.x + 12, 12 * cell.y + if model.is_dark(cell) { 8 } else { 4 })
}

// Returns the parts of the line through the cells' centers.
fn Loop.line(self) -> List<((Int, Int), (Int, Int))> {
  List.filled_by(@cells.size, i => {
    (center(@grid, @cells[i]), center(@grid, @cells[(i + 1) % @cells.size]))
  })
}

// A ray from inside crosses the line an odd number of times.
fn Loop.surrounds(self, x: Int, y: Int) -> Bool {
  crossings = @line().count((((x1, y1), (x2, y2))) => {
    (y1 > y) != (y2 > y) and ((x - x1) * (y2 - y1) < (x2 - x1) * (y - y1)) == (y2 > y1)
  })

  crossings % 2 == 1
}

pub fn Loop.has_inside(self, point: Point) -> Bool { @surrounds(12 * point.x, 12 * point.y) }

// With a step of 1 these are the loop's tiles, and with -1 they're on its other links.
pub fn Loop.tiles(self, step: Int) -> Set<Tile> {
  Set.of(List.filled_by(@cells.size / 2, i => {
    Tile { dark: @cells[2 * i], light: @cells[(2 * i + step).floor_mod(@cells.size)] }
  }))
}

// usable has every tile of every covering.
fn Loop.is_tight(self, usable: Set<Tile>) -> Bool {
  links = @tiles(1).union(@tiles(-1))
  not usable.any(tile => {
    (dark, light) = (center(@grid, tile.dark), center(@grid, tile.light))
    (@cells.has(tile.dark) or @cells.has(tile.light))
      and not links.has(tile)
      and @surrounds((dark.0 + light.0) / 2, (dark.1 + light.1) / 2)
  })
}

// A loop flips up if its tiles lead clockwise from dark to light.
pub fn Loop.flip(self) -> Flip {
  points = Set.of(model.surroundings(@cells).flat_map(cell => @grid.corners(cell))).keys()
  inside = points.filter(point => @has_inside(point))
  at = inside.min_by(point => (point.y, point.x)) else panic("a loop goes around a point")
  twice_area = @line().sum((((x1, y1), (x2, y2))) => x1 * y2 - x2 * y1)
  Flip { at, direction: if twice_area > 0 { :up } else { :down } }
}

// Lists every loop of a covering, and keeps the tight ones.
pub fn tight_loops(grid: Grid, tiles: [Tile], usable: Set<Tile>) -> List<Loop> {
  var found = List<Loop>()
  for at, first in tiles {
    extend_chain(grid, tiles[at + 1..], [first.dark, first.light], edit found)
  }

  found.filter(each => each.is_tight(usable))
}

fn extend_chain(grid: Grid, tiles: [Tile], chain: [Cell], edit found: List<Loop>) {
  for next in model.neighbors(grid, chain[chain.size - 1]) {
    if next == chain[0] and chain.size > 2 { found.push(Loop { grid, cells: chain }) }
    if not chain.has(next) and tiles.first_where(tile => tile.dark == next) is some(tile) {
      extend_chain(grid, tiles, chain + [tile.dark, tile.light], edit found)
    }
  }
}
