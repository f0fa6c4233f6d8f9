// What a hole is, and the evidence that a region has one.

import ./grid { Cell, Grid }
import ./mesh { Mesh }

// A missing cell, and a walk through the region that goes around it and ends where it began.
pub data Hole { cell: Cell, walk: List<Cell> }

// Whether a cell is missing, and a closed walk through the region goes around it. A walk goes
// around a cell if it crosses a line from there straight upward an odd number of times.
pub spec fn is_surrounded(grid: Grid, cells: [Cell], gap: Cell) -> Bool {
  not cells.has(gap) and any walk: List<Cell> {
    is_closed_walk(grid, cells, walk) and crossings(walk, gap, walk.size) % 2 == 1
  }
}

spec fn is_closed_walk(grid: Grid, cells: [Cell], walk: [Cell]) -> Bool {
  walk.first() == walk.last()
    and (every cell in walk { cells.has(cell) })
    and every at in 1..walk.size { grid.touches(walk[at - 1], walk[at]) }
}

// How often a walk's first count cells pass between the gap's column and the next, above the gap.
spec fn crossings(walk: [Cell], gap: Cell, count: Int) -> Int {
  if not 2 <= count <= walk.size { return 0 }
  (from, to) = (walk[count - 2], walk[count - 1])
  crossings(walk, gap, count - 1) + Int(to.y < gap.y and (from.x > gap.x) != (to.x > gap.x))
}

// Returns the hole that's beyond a side, by walking along its border until that side comes again.
pub fn beyond(mesh: Mesh, first_face: Size, first_side: Int) -> Hole {
  start = mesh.faces[first_face].cell
  cell = mesh.grid.neighbor(start, first_side) else panic("a hole has cells beyond it")
  var walk: List<Cell> = [start], face = first_face, side = first_side
  loop {
    clockwise = if mesh.faces[face].cell.is_dark() { 1 } else { -1 }
    side = (side + clockwise).floor_mod(mesh.grid.side_count)
    if (face, side) == (first_face, first_side) { return Hole { cell, walk } }
    face = mesh.faces[face].across[side] else continue
    side = mesh.grid.opposite(side)
    walk.push(mesh.faces[face].cell)
  }
}

// Checks a hole against the cells that the user gave, without relying on their mesh.
pub fn Hole.is_real(self, grid: Grid, cells: [Cell]) -> Bool {
  claim if result { is_surrounded(grid, cells, @cell) }

  region = Set.of(cells)
  if region.has(@cell) or not @walk.all(cell => region.has(cell)) { return false }
  var is_inside = false
  for at in 1..@walk.size {
    invariant is_inside == (crossings(@walk, @cell, at) % 2 == 1)

    (from, to) = (@walk[at - 1], @walk[at])
    if not grid.touches(from, to) { return false }
    if from.y == to.y and to.y < @cell.y and min(from.x, to.x) == @cell.x {
      is_inside = not is_inside
    }
  }

  is_inside and @walk.first() == @walk.last()
}
