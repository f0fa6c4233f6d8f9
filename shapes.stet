// Lists the cells of some common regions, and of any region that you can draw.

pub module

import ./tilings { Cell }

// Returns a cell for each character of a picture, other than Unicode's white space or a full stop.
// Each character is one column wide, even a tab. The first is at (0, 0). On triangles, that one
// points up, and the rest alternate along rows and columns.
pub fn drawn(picture: Str) -> List<Cell> {
  var cells = List<Cell>()
  for y, line in picture.lines() {
    for x, mark in line.char_list() {
      if not mark.is_space() and mark != '.' { cells.push(Cell { x, y }) }
    }
  }

  cells
}

// Returns a rectangle of squares.
pub fn rectangle(width: Size, height: Size) -> List<Cell> { rows(height, _ => (0, width)) }

// Returns the diamond of squares whose rows are 2, 4, …, 2 × order, 2 × order, …, 4, 2 cells long.
pub fn aztec_diamond(order: Size) -> List<Cell> {
  rows(2 * order, y => {
    indent = max(order - 1 - y, y - order)
    (indent, 2 * order - indent)
  })
}

// Returns a hexagon of triangles. Going clockwise from the top, its sides are a, b, c, a, b, c
// long.
pub fn hexagon(a: Size, b: Size, c: Size) -> List<Cell> {
  // The top left corner has to be in an odd column, where a triangle of the first row has its tip.
  left = c | 1
  rows(b + c, y => {
    start = left - c + max(c - 1 - y, y - c)
    end = left + 2 * a + b - 1 - max(b - 1 - y, y - b)
    (start, end)
  })
}

// span gives a row's first column, and the column after its last.
fn rows(count: Size, span: fn(Int) -> (Int, Int)) -> List<Cell> {
  var cells = List<Cell>()
  for y in 0..count {
    (start, end) = span(y)
    for x in start..end { cells.push(Cell { x, y }) }
  }

  cells
}
