// Floors for the tests to cover.
import random
import shapes
import tilings { Cell, Grid, Region }
import ./model

// Returns a square of cells.
pub fn square(left: Int, top: Int, size: Size) -> List<Cell> {
  shapes.rectangle(size, size).map(cell => model.moved(cell, left, top))
}

pub fn less(cells: [Cell], gaps: [Cell]) -> List<Cell> { cells.filter(cell => not gaps.has(cell)) }

// Returns the cells around the edge of a square.
pub fn frame(left: Int, top: Int, size: Size) -> List<Cell> {
  less(square(left, top, size), square(left + 1, top + 1, size - 2))
}

// Returns a row of separate rooms. Each has one inner point, and so can be covered in two ways.
pub fn rooms(count: Size) -> Region {
  Region(:squares, shapes.rectangle(3 * count, 2).filter(cell => cell.x % 3 != 2))
}

// Returns a region that has a hole, and few enough coverings to list.
pub fn holed(grid: Grid, seed: u64) -> List<Cell> {
  var rng = random.new(seed)
  loop {
    (left, top) = (rng.between(-7, 1), rng.between(-4, 1))
    shape = if rng.below(3) == 0 { nested(grid, edit rng) } else { pierced(grid, edit rng) }

    // Triangles have to keep their colors, or they would point the other way.
    down = if grid is :squares { top } else { 2 * top + left % 2 }
    cells =
      Set.of(shape).map(cell => model.moved(cell, left, down)).sorted_by(cell => (cell.y, cell.x))
    if model.enclosed(grid, cells).is_empty() { continue }
    if 1 <= model.coverings(grid, cells).size <= 150 { return cells }
  }
}

// Returns a region with holes or without. A test that calls this is run with each.
pub fn each_floor(grid: Grid, seed: u64) -> List<Cell> {
  if each(false, true) { holed(grid, seed) } else { model.patch(grid, seed) }
}

// A room that lacks a few cells of each color.
fn pierced(grid: Grid, edit rng: random.Rng) -> List<Cell> {
  room = if grid is :squares { shapes.rectangle(6, 6) } else { shapes.hexagon(3, 3, 3) }
  count = rng.between(1, 3)
  gaps = rng.sample(room.filter(model.is_dark), count)
    + rng.sample(room.filter(cell => not model.is_dark(cell)), count)
  room.filter(cell => not gaps.has(cell))
}

// A ring around an island, which may be a ring too. Some loose tiles may join the two.
fn nested(grid: Grid, edit rng: random.Rng) -> List<Cell> {
  is_hollow = rng.below(2) == 0
  var cells = match grid {
    :squares => frame(0, 0, 9)
      + if is_hollow { frame(3, 3, rng.between(3, 4)) } else { square(3, 3, 2) }
    :triangles => band(4) + band(if is_hollow { 2 } else { 1 })
  }

  floor = if grid is :squares { square(0, 0, 9) } else { centered_hexagon(4) }
  for _ in 0..rng.below(16) {
    cell = floor[rng.below(floor.size)]
    other = rng.choice(model.neighbors(grid, cell)) else continue
    if not cells.has(cell) and not cells.has(other) { cells.extend([cell, other]) }
  }

  cells
}

// Its center is the point (1, 0).
fn centered_hexagon(side: Size) -> List<Cell> {
  shapes.hexagon(side, side, side).map(cell => model.moved(cell, 1 - (side | 1) - side, -side))
}

fn band(side: Size) -> List<Cell> { less(centered_hexagon(side), centered_hexagon(side - 1)) }
