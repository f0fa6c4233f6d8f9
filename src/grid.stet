// The two grids, and the cells, points and tiles on them.
//
// Both grids number their cells by column and row, with y growing downward, and are colored like a
// chessboard. A dark triangle points up and a light one points down:
//
//     x = 0 1 2 3
//         /\--/\--/    y = 0
//        /__\/__\/

import bytes { Bytes }
import json { Json }

// The range leaves room for a cell's corners in an Int.
pub type Coordinate = Int where -(1 << 62) < it < 1 << 62

pub table Grid | side_count: Int {
  squares      | 4
  triangles    | 3
}

Grid is Json, Bytes

// The most sides that a cell has on either grid. A table with an entry for each side has this many,
// even for a triangle, so that it can be an array.
internal const max_sides = 4

pub data Cell is Json, Bytes { x: Coordinate, y: Coordinate }

// A corner of some cells. A square spans x to x + 1, and a triangle spans x to x + 2, so among
// triangles x counts half sides. Both span y to y + 1.
pub data Point is Json, Bytes { x: Int, y: Int }

// A domino or a lozenge. Two cells that share a side always differ in color.
pub data Tile is Json, Bytes { dark: Cell, light: Cell }

Cell is Shown {
  fn text(self) -> LogLine { "({@x}, {@y})" }
}

Point is Shown {
  fn text(self) -> LogLine { "({@x}, {@y})" }
}

pub fn Cell.is_dark(self) -> Bool { (@x + @y).floor_mod(2) == 0 }

// Returns the tile on two neighboring cells, which may come in either order.
pub fn Tile.new(a: Cell, b: Cell) -> Tile {
  if a.is_dark() { Tile { dark: a, light: b } } else { Tile { dark: b, light: a } }
}

// Whether two cells share a side.
pub fn Grid.touches(self, a: Cell, b: Cell) -> Bool {
  if a.y == b.y { return (a.x - b.x).abs() == 1 }
  upper = if a.y < b.y { a } else { b }
  a.x == b.x and (a.y - b.y).abs() == 1 and (self is :squares or upper.is_dark())
}

// What a covering is: each tile is two neighbors in the region, and each cell is in exactly one.
pub spec fn Grid.is_covering(self, cells: [Cell], tiles: [Tile]) -> Bool {
  (every tile in tiles {
    @touches(tile.dark, tile.light) and cells.has(tile.dark) and cells.has(tile.light)
  })
    and every cell in cells {
      tiles.count(tile => tile.dark == cell or tile.light == cell) == 1
    }
}

// Whether one of the tiles is on these two cells, whichever of them it calls dark.
pub spec fn joins(tiles: [Tile], a: Cell, b: Cell) -> Bool {
  tiles.has(Tile { dark: a, light: b }) or tiles.has(Tile { dark: b, light: a })
}

// The other cell of the first tile that covers a cell.
pub spec fn mate(tiles: [Tile], cell: Cell) -> Cell {
  tile = tiles.first_where(tile => tile.dark == cell or tile.light == cell) else return cell
  if tile.dark == cell { tile.light } else { tile.dark }
}

pub proof fn has_one_mate(grid: Grid, cells: [Cell], tiles: [Tile], cell: Cell) {
  require grid.is_covering(cells, tiles), cells.has(cell)
  claim cells.has(mate(tiles, cell)) and grid.touches(cell, mate(tiles, cell))
  claim every other: Cell { joins(tiles, cell, other) == (other == mate(tiles, cell)) }
}

// Returns a cell's corners, clockwise if it's dark and counterclockwise if it's light. So two
// neighbors go along their shared side in the same direction.
pub fn Grid.corners(self, cell: Cell) -> List<Point> {
  List.filled_by(@side_count, corner => @corner(cell, corner))
}

pub spec fn Grid.has_corner(self, cell: Cell, point: Point) -> Bool {
  any corner in 0..@side_count { @corner(cell, corner) == point }
}

// Returns the points around a tile, clockwise, for drawing it. A domino has six, since it has one
// in the middle of each long side.
pub fn Grid.outline(self, tile: Tile) -> List<Point> {
  require @touches(tile.dark, tile.light)

  Tile { dark, light } = Tile(tile.dark, tile.light)
  sides = List.filled_by(@side_count, side => @neighbor(dark, side))
  shared = sides.find(light) else panic("cells that touch are neighbors")

  // Each cell's part starts at the shared side and stops short of it.
  count = @side_count
  List.filled_by(count - 1, i => @corner(dark, (shared + 1 + i) % count))
    + List.filled_by(count - 1, i => @corner(light, (@opposite(shared) - i).floor_mod(count)))
}

internal fn Grid.corner(self, cell: Cell, corner: Int) -> Point {
  (right, down) = corner_offsets(self, cell.is_dark())[corner]
  Point { x: cell.x + right, y: cell.y + down }
}

// Side n of a cell runs from corner n to the corner that follows it.
internal fn Grid.following(self, corner: Int) -> Int {
  if corner == @side_count - 1 { 0 } else { corner + 1 }
}

// Returns the number that the neighbor across a side has for the same side.
internal fn Grid.opposite(self, side: Int) -> Int { @side_count - 1 - side }

// Returns the cell across a side, or none at the very edge of the coordinates.
internal fn Grid.neighbor(self, cell: Cell, side: Int) -> Cell? {
  (right, down) = neighbor_offsets(self, cell.is_dark())[side]
  Cell { x: try Coordinate.of(cell.x + right), y: try Coordinate.of(cell.y + down) }
}

// The side of a cell that has another cell across it.
internal spec fn Grid.side_toward(self, cell: Cell, other: Cell) -> Int {
  if @neighbor(cell, 0) == other { return 0 }
  if @neighbor(cell, 1) == other { return 1 }
  if @neighbor(cell, 2) == other { 2 } else { 3 }
}

internal proof fn Grid.one_neighbor_is(self, cell: Cell, other: Cell) {
  require @touches(cell, other)
  claim @side_toward(cell, other) < @side_count
  claim every side in 0..@side_count {
    (@neighbor(cell, side) == other) == (side == @side_toward(cell, other))
  }
}

internal fn Grid.left_side(self, cell: Cell) -> Int {
  neighbor_offsets(self, cell.is_dark()).find((-1, 0)) else panic("every cell has a left side")
}

// In both tables, a triangle's fourth entry is never read.
table corner_offsets(grid: Grid, is_dark: Bool) -> [(Int, Int); max_sides] {
  :squares   | true  => [(0, 0), (1, 0), (1, 1), (0, 1)]
  :squares   | false => [(1, 1), (1, 0), (0, 0), (0, 1)]
  :triangles | true  => [(1, 0), (2, 1), (0, 1), (0, 0)]
  :triangles | false => [(1, 1), (2, 0), (0, 0), (0, 0)]
}

table neighbor_offsets(grid: Grid, is_dark: Bool) -> [(Int, Int); max_sides] {
  :squares   | true  => [(0, -1), (1, 0), (0, 1), (-1, 0)]
  :squares   | false => [(1, 0), (0, -1), (-1, 0), (0, 1)]
  :triangles | true  => [(1, 0), (0, 1), (-1, 0), (0, 0)]
  :triangles | false => [(1, 0), (0, -1), (-1, 0), (0, 0)]
}
