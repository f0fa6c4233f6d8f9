// Floors whose holes stall samples and shuffles, for the scripts here and in slow/.
import shapes
import tilings { Cell, Region }

// A square of 4 by 4 panels, each less its middle 2 by 2.
pub fn panels(size: Size) -> Region {
  cells = shapes.rectangle(size, size).filter(cell => cell.x % 4 is 0 | 3 or cell.y % 4 is 0 | 3)
  Region(:squares, cells)
}

// 60 by 60, in panels of 3 by 3 that each lack their middle cell.
pub fn insets() -> Region {
  Region(:squares, shapes.rectangle(60, 60).filter(cell => cell.x % 3 != 1 or cell.y % 3 != 1))
}

pub fn thin_wall() -> Region {
  Region(:squares, shapes.rectangle(40, 30).filter(cell => cell.y != 15 or not 5 <= cell.x <= 34))
}

// A square, less a smaller one in its middle.
pub fn cored_square(size: Size, core: Size) -> Region {
  rim = (size - core) / 2
  cells = shapes.rectangle(size, size)
    .filter(cell => min(cell.x, cell.y) < rim or max(cell.x, cell.y) >= rim + core)
  Region(:squares, cells)
}

// A regular hexagon, less a smaller one in its middle.
pub fn cored_hexagon(side: Size, core: Size) -> Region {
  down = side - core
  right = down + (side | 1) - (core | 1)
  gaps = Set.of(shapes.hexagon(core, core, core))
  cells = shapes.hexagon(side, side, side)
    .filter(cell => not gaps.has(Cell { x: cell.x - right, y: cell.y - down }))
  Region(:triangles, cells)
}
