test "cells touch exactly when they have two corners in common" {
  grid = each(Grid.all)
  a = Cell { x: each(-1..1), y: each(-1..1) }
  for x in -4..4 {
    for y in -4..4 {
      b = Cell { x, y }
      common = grid.corners(a).count(point => grid.corners(b).has(point))
      expect grid.touches(a, b) == (common == 2)
    }
  }
}

test "neighbors go along their shared side in the same direction" (grid: Grid, cell: Cell) {
  for side in 0..grid.side_count {
    other = grid.neighbor(cell, side) else continue
    back = grid.opposite(side)
    expect grid.touches(cell, other) and other.is_dark() != cell.is_dark()
    expect grid.neighbor(other, back) == cell
    expect grid.corner(other, back) == grid.corner(cell, side)
    expect grid.corner(other, grid.following(back)) == grid.corner(cell, grid.following(side))
  }
}

test "a dark triangle points up" {
  corners = Grid.triangles.corners(Cell { x: 0, y: 0 })
  expect corners == [Point { x: 1, y: 0 }, Point { x: 2, y: 1 }, Point { x: 0, y: 1 }]
}

test "a tile is the same whichever cell comes first" {
  (a, b) = (Cell { x: -1, y: 0 }, Cell { x: 0, y: 0 })
  expect Tile(a, b) == Tile { dark: b, light: a } and Tile(b, a) == Tile(a, b)
}

test "an outline goes clockwise around both of a tile's cells" {
  grid = each(Grid.all)
  cell = Cell { x: 0, y: each(0, 1) }
  for side in 0..grid.side_count {
    other = grid.neighbor(cell, side) else panic("the cell is far from the edge")
    points = grid.outline(Tile { dark: cell, light: other })
    expect points.size == 2 * grid.side_count - 2
    expect Set.of(points) == Set.of(grid.corners(cell) + grid.corners(other))

    // By the shoelace formula. In these units a cell's area is 1 on either grid.
    var twice_area = 0
    for i, from in points {
      to = points[(i + 1) % points.size]
      twice_area += from.x * to.y - to.x * from.y
    }

    expect twice_area == 4
  }
}
