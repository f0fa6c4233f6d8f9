import ../shapes

fn cells_at(places: [(Int, Int)]) -> List<Cell> { places.map(((x, y)) => Cell { x, y }) }

test "the check accepts only a real hole" {
  cells = shapes.drawn("###\n#.#\n###")
  cell = Cell { x: 1, y: 1 }
  walk = cells_at([(0, 0), (1, 0), (2, 0), (2, 1), (2, 2), (1, 2), (0, 2), (0, 1), (0, 0)])
  expect Hole { cell, walk }.is_real(:squares, cells)
  expect Hole { cell, walk: walk.reversed() }.is_real(:squares, cells)
  for other in cells_at([(1, -1), (1, 3), (-1, 1), (3, 1), (0, 3), (2, 3)]) {
    expect not Hole { cell: other, walk }.is_real(:squares, cells)
  }

  // The cell isn't missing, the walk doesn't come back, and triangles don't join up this way.
  expect not Hole { cell, walk }.is_real(:squares, shapes.rectangle(3, 3))
  for size in 0..walk.size {
    expect not Hole { cell, walk: walk[..size] }.is_real(:squares, cells)
  }

  expect not Hole { cell, walk }.is_real(:triangles, cells)

  // Where the gap opens at a corner, a walk can neither leave the region nor cut across.
  open = shapes.drawn("##.\n#.#\n###")
  expect not Hole { cell, walk }.is_real(:squares, open)
  expect not Hole { cell, walk: walk.filter(each => open.has(each)) }.is_real(:squares, open)
}
