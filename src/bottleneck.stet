// The reason why a region can't be covered, in a form that anyone can check by counting.

import ./grid { Cell, Grid, Tile, mate }
import ./mesh { Mesh }

// Some cells of one color, and a shorter list that has all of their neighbors in the region. Each
// of the cells would need a neighbor of its own, and there aren't enough to go around.
pub data Bottleneck { cells: List<Cell>, neighbors: List<Cell> }

// Returns the cells of a piece that has more of one color than the other, if there is such a piece.
pub fn find_uneven_piece(mesh: Mesh) -> Bottleneck? {
  pieces = mesh.pieces((_, _) => true)
  var surplus = List.filled(mesh.faces.size, 0)
  for number, piece in pieces {
    surplus[piece] += if mesh.faces[number].cell.is_dark() { 1 } else { -1 }
  }

  uneven = try surplus.find_where(count => count != 0)
  among(mesh, face => pieces[face] == uneven)
}

// path is a list of nodes that crosses the region from border to border, in fewer sides than the
// height rises between its ends. It has only dark cells on its right, and yet that part of the
// region has more light cells than dark ones, and none of those can reach across the path.
pub fn beside_path(mesh: Mesh, path: [Size]) -> Bottleneck {
  cut = Set.of(List.filled_by(path.size - 1, i => (path[i], path[i + 1])))
  pieces = mesh.pieces((face, side) => not cut.has(mesh.ends(face, side)))
  for number, face in mesh.faces {
    for side in 0..mesh.grid.side_count {
      if face.cell.is_dark() and cut.has(mesh.ends(number, side)) {
        return among(mesh, each => pieces[each] == pieces[number])
      }
    }
  }

  panic("a path has at least one side")
}

// Sorts some faces by color. The color that there's more of is the crowded one.
pub fn among(mesh: Mesh, is_included: fn(Int) -> Bool) -> Bottleneck {
  var dark = List<Cell>(), light = List<Cell>()
  for number, face in mesh.faces {
    if not is_included(number) { continue }
    if face.cell.is_dark() { dark.push(face.cell) } else { light.push(face.cell) }
  }

  if dark.size > light.size { return Bottleneck { cells: dark, neighbors: light } }
  Bottleneck { cells: light, neighbors: dark }
}

// Checks a bottleneck against the cells that the user gave, without relying on their mesh.
pub fn Bottleneck.is_real(self, grid: Grid, cells: [Cell]) -> Bool {
  claim if result {
    every tiles: List<Tile> { not grid.is_covering(cells, tiles) }
  }

  region = Set.of(cells)
  crowded = Set.of(@cells)
  listed = Set.of(@neighbors)
  if crowded.size <= @neighbors.size { return false }
  if not @cells.all(cell => region.has(cell) and lists_all(grid, region, cell, listed)) {
    return false
  }

  prove every tiles: List<Tile> { not grid.is_covering(cells, tiles) } by {
    no_room(grid, cells, crowded.keys(), @neighbors, tiles)
  }

  true
}

// Whether all of a cell's neighbors in the region are listed.
fn lists_all(grid: Grid, region: Set<Cell>, cell: Cell, listed: Set<Cell>) -> Bool {
  claim if result {
    every other: Cell {
      if grid.touches(cell, other) and region.has(other) { listed.has(other) }
    }
  }

  for side in 0..grid.side_count {
    other = grid.neighbor(cell, side) else continue
    if region.has(other) and not listed.has(other) { return false }
  }

  true
}

// A covering would give each crowded cell a different neighbor.
proof fn no_room(grid: Grid, cells: [Cell], crowded: [Cell], neighbors: [Cell], tiles: [Tile]) {
  require crowded.all_distinct(cell => cell), crowded.size > neighbors.size
  require every cell in crowded {
    cells.has(cell) and every other in cells {
      if grid.touches(cell, other) { neighbors.has(other) }
    }
  }

  claim not grid.is_covering(cells, tiles)

  if grid.is_covering(cells, tiles) { pigeonhole(crowded, cell => mate(tiles, cell), neighbors) }
}
