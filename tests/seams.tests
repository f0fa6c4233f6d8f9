// Works out where README.md says that seams run, from the holes alone.
import random
import shapes
import tilings { Cell, Corner, Covering, Grid, Point, Region, Tile }
import ./helpers/floors
import ./helpers/loops
import ./helpers/model

// Returns a piece's holes, in the reading order of their last corners.
fn holes_of(grid: Grid, piece: [Cell]) -> List<List<Cell>> {
  var holes = List<List<Cell>>()
  for cell in model.enclosed(grid, piece) {
    near = holes.filter(hole => grid.corners(cell).any(point => has_corner(grid, hole, point)))
    holes.retain(hole => not near.has(hole))
    holes.push(near.flat_map(hole => hole) + [cell])
  }

  holes.sorted_by(hole => (last_corner(grid, hole).y, last_corner(grid, hole).x))
}

fn has_corner(grid: Grid, cells: [Cell], point: Point) -> Bool {
  cells.any(cell => grid.corners(cell).has(point))
}

fn last_corner(grid: Grid, cells: [Cell]) -> Point {
  points = cells.flat_map(cell => grid.corners(cell))
  points.max_by(point => (point.y, point.x)) else panic("a hole has a cell")
}

// Returns each cell that's just below a seam, and how much higher it is there than the cell above.
fn jumps_of(grid: Grid, piece: [Cell]) -> Map<Cell, Int> {
  holes = holes_of(grid, piece)
  var surplus = holes.map(hole => 2 * hole.count(model.is_dark) - hole.size)
  missing = model.surroundings(piece).filter(cell => not piece.has(cell))
  var jumps = Map<Cell, Int>()
  for at, hole in holes {
    var end = last_corner(grid, hole)
    loop {
      jumps[Cell { x: end.x, y: end.y }] = -grid.side_count * surplus[at]
      end.x += if grid is :squares { 1 } else { 2 }
      if has_corner(grid, missing, end) { break }
    }

    if holes.find_where(other => has_corner(grid, other, end)) is some(next) {
      surplus[next] += surplus[at]
    }
  }

  jumps
}

fn height(covering: Covering, cell: Cell, point: Point) -> Int {
  corner = (covering.corners_of(cell) else []).first_where(each => each.point == point)
  corner?.height else panic("the cell has that corner")
}

// Checks a piece's heights, and returns a corner for each part of it that meets at each point.
fn check_piece(covering: Covering, piece: [Cell]) -> List<Corner> {
  grid = covering.grid()
  jumps = jumps_of(grid, piece)
  var around = Map<Point, List<Cell>>()
  for cell in piece {
    tile = covering.tile_at(cell) else panic("the cell is in the region")
    (points, mate) = (grid.corners(cell), if tile.dark == cell { tile.light } else { tile.dark })
    for i, from in points {
      around.get_or_insert(from, []).push(cell)
      to = points[(i + 1) % points.size]
      is_crossed = grid.corners(mate).has(from) and grid.corners(mate).has(to)
      rise = height(covering, cell, to) - height(covering, cell, from)
      expect rise == if is_crossed { 1 - grid.side_count } else { 1 }

      for other in model.neighbors(grid, cell) {
        if other.y > cell.y or not piece.has(other) or not grid.corners(other).has(from) {
          continue
        }

        jump = if other.y < cell.y { jumps.get(cell) else 0 } else { 0 }
        expect height(covering, cell, from) - height(covering, other, from) == jump
      }
    }
  }

  var corners = List<Corner>()
  for point, cells in around {
    var left = copy cells
    while left.pop() is some(cell) {
      corner = Corner { point, height: height(covering, cell, point) }
      level = cells.filter(other => height(covering, other, point) == corner.height)
      part = loops.piece_of(grid, level, cell)
      left.retain(other => not part.has(other))
      corners.push(corner)
    }
  }

  expect corners.min_by(corner => (corner.point.y, corner.point.x))?.height == 0
  corners
}

fn in_order(corners: [Corner]) -> List<Corner> {
  corners.sorted_by(corner => (corner.point.y, corner.point.x, corner.height))
}

fn check_heights(covering: Covering) {
  var left = covering.cells(), corners = List<Corner>()
  while left.first() is some(first) {
    piece = loops.piece_of(covering.grid(), left, first)
    corners.append(check_piece(covering, piece.keys()))
    left.retain(cell => not piece.has(cell))
  }

  expect in_order(covering.height_map()) == in_order(corners)
  expect covering.height_map().map(corner => (corner.point.y, corner.point.x)).is_sorted()
}

test "heights jump only along seams, and by the same in each covering" (grid: Grid, seed: u64) {
  region = Region(grid, floors.holed(grid, seed))
  check_heights(region.lowest())
  check_heights(region.highest())
}

// Tiles that are dropped at random leave many holes, and some seams lead from one to another.
test "seams add up on a floor that's full of holes" (grid: Grid, seed: u64) {
  box = shapes.rectangle(if grid is :squares { 10 } else { 20 }, 8)
  var rng = random.new(seed), tiles = List<Tile>(), cells = List<Cell>()
  for _ in 0..3 * box.size {
    cell = model.moved(box[rng.below(box.size)], -5, -5)
    other = rng.choice(model.neighbors(grid, cell)) else panic("every cell has neighbors")
    if cells.has(cell) or cells.has(other) { continue }
    cells.extend([cell, other])
    tiles.push(Tile(cell, other))
  }

  region = Region(grid, cells)
  check_heights(region.covering(tiles))
  check_heights(region.highest())
}
