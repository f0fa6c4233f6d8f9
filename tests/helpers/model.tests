// Slow, plain answers to compare the package with. They know nothing of heights, and use only the
// package's types.
import random { Rng }
import shapes
import tilings { Cell, Grid, Tile }

// A region inside a box of 6 by 5 cells.
pub type Column = Int where 0 <= it < 6
pub type Row = Int where 0 <= it < 5
pub data Sketch { grid: Grid, gaps: List<(Column, Row)>, left: Offset, top: Offset }

// A box that starts here may be on either side of an axis, or lie across it.
pub type Offset = Int where -7 <= it <= 1

pub fn Sketch.cells(self) -> List<Cell> {
  shapes.rectangle(6, 5)
    .filter(cell => not @gaps.any(((x, y)) => cell == Cell { x, y }))
    .map(cell => moved(cell, @left, @top))
}

pub fn moved(cell: Cell, right: Int, down: Int) -> Cell {
  Cell { x: cell.x + right, y: cell.y + down }
}

// Returns a box of 6 by 5 cells, at a random Offset each way.
pub fn random_box(edit rng: Rng) -> List<Cell> {
  (left, top) = (rng.between(-7, 1), rng.between(-7, 1))
  shapes.rectangle(6, 5).map(cell => moved(cell, left, top))
}

// Returns the smallest box that holds the cells, with one more cell on every side.
pub fn surroundings(cells: [Cell]) -> List<Cell> {
  (columns, rows) = (cells.map(cell => cell.x), cells.map(cell => cell.y))
  (left, right) = (columns.min() else 0, columns.max() else 0)
  (top, bottom) = (rows.min() else 0, rows.max() else 0)
  shapes.rectangle(right - left + 3, bottom - top + 3).map(cell => moved(cell, left - 1, top - 1))
}

// Returns a region that can be covered and has no hole. It's a box with some tiles cut out of it,
// and is often pinched or in pieces.
pub fn patch(grid: Grid, seed: u64) -> List<Cell> {
  var rng = random.new(seed)
  loop {
    box = random_box(edit rng)
    var cells = copy box
    for _ in 0..rng.below(7) {
      cell = box[rng.below(box.size)]
      other = rng.choice(neighbors(grid, cell)) else continue
      if cells.has(cell) and cells.has(other) {
        cells.retain(each => each != cell and each != other)
      }
    }

    if enclosed(grid, cells).is_empty() and not coverings(grid, cells).is_empty() { return cells }
  }
}

// Returns the cells of a box that are picked by the bits of a number.
pub fn subset(width: Size, height: Size, bits: Int) -> List<Cell> {
  shapes.rectangle(width, height).filter(cell => ((bits >> (cell.y * width + cell.x)) & 1) == 1)
}

pub fn is_dark(cell: Cell) -> Bool { (cell.x + cell.y) % 2 == 0 }

pub fn neighbors(grid: Grid, cell: Cell) -> List<Cell> {
  var found: List<Cell> = [Cell { ..cell, x: cell.x - 1 }, Cell { ..cell, x: cell.x + 1 }]
  if grid is :squares or is_dark(cell) { found.push(Cell { ..cell, y: cell.y + 1 }) }
  if grid is :squares or not is_dark(cell) { found.push(Cell { ..cell, y: cell.y - 1 }) }
  found
}

// Tries every tile on the first cell, and covers the rest in the same way.
pub fn coverings(grid: Grid, cells: [Cell]) -> List<Set<Tile>> {
  first = cells.first() else return [Set<Tile>()]
  var found = List<Set<Tile>>()
  for other in neighbors(grid, first) {
    if not cells.has(other) { continue }
    (dark, light) = if is_dark(first) { (first, other) } else { (other, first) }
    var rests = coverings(grid, cells[1..].filter(cell => cell != other))
    for edit rest in rests { rest.add(Tile { dark, light }) }
    found.append(rests)
  }

  found
}

pub fn covers(grid: Grid, cells: [Cell], tiles: [Tile]) -> Bool {
  used = Set.of(tiles.map(tile => tile.dark) + tiles.map(tile => tile.light))
  tiles.all(tile => is_dark(tile.dark) and neighbors(grid, tile.dark).has(tile.light))
    and used == Set.of(cells)
    and used.size == 2 * tiles.size
}

// Returns the missing cells that water can't reach from outside, even through a corner.
pub fn enclosed(grid: Grid, cells: [Cell]) -> Set<Cell> {
  margin = surroundings(cells)
  var dry = Set.of(margin).difference(Set.of(cells))
  var wet: List<Cell> = [margin[0]]
  while wet.pop() is some(cell) {
    if not dry.swap_remove(cell) { continue }
    for y in cell.y - 1..=cell.y + 1 {
      // A triangle's corners reach two columns away, except in the row that it points at.
      is_pointed_at = y == if is_dark(cell) { cell.y - 1 } else { cell.y + 1 }
      reach = if grid is :squares or is_pointed_at { 1 } else { 2 }
      for x in cell.x - reach..=cell.x + reach { wet.push(Cell { x, y }) }
    }
  }

  dry
}

test "the model finds the known numbers of coverings" {
  expect coverings(:squares, shapes.rectangle(4, 4)).size == 36
  expect coverings(:squares, shapes.aztec_diamond(3)).size == 64
  expect coverings(:triangles, shapes.hexagon(2, 2, 2)).size == 20
  expect coverings(:triangles, shapes.hexagon(1, 2, 3)).size == 10
}
