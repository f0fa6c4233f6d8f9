// A covering is stored as a height for each node of its mesh.
//
// Along a side, the height rises by 1 unless a tile lies across that side. If one does, it drops by
// 3 among squares and by 2 among triangles. Going around a cell leads back to the same height, so
// exactly one of its sides has a tile across it.

import ./grid { Tile }
import ./mesh { Mesh }

pub type Direction = down | up

pub fn Direction.reversed(self) -> Direction {
  if self is :up { :down } else { :up }
}

fn Direction.sign(self) -> Int { 2 * Int(self) - 1 }

// A flip turns the tiles that fill the cells around an inner node, and changes only that node's
// height. It can go up if tiles cross all the sides that lead to the node, and down if they cross
// all those that lead away.
//
// Coins can't be predicted, so this and try_flip have no branch that depends on the direction.
pub inline fn can_flip(mesh: Mesh, heights: [Int], node: Int, direction: Direction) -> Bool {
  others = mesh.links[node][Int(direction)]
  needed = heights[node] + direction.sign() * (mesh.grid.side_count - 1)
  (heights[others[0]] == needed) & (heights[others[1]] == needed) & (heights[others[2]] == needed)
}

// Makes a flip if it's possible, and returns whether it was.
pub inline fn try_flip(mesh: Mesh, edit heights: [Int], node: Int, direction: Direction) -> Bool {
  is_possible = can_flip(mesh, heights, node, direction)
  heights[node] += Int(is_possible) * direction.sign() * mesh.grid.side_count
  is_possible
}

// Whether a tile lies across a side.
pub fn is_crossed(mesh: Mesh, heights: [Int], face: Int, side: Int) -> Bool {
  (from, to) = mesh.ends(face, side)
  heights[to] < heights[from]
}

// Returns the side of a face that its tile lies across.
pub fn crossed_side(mesh: Mesh, heights: [Int], face: Int) -> Int {
  for side in 0..mesh.grid.side_count {
    if is_crossed(mesh, heights, face, side) { return side }
  }

  panic("the height can't rise all the way around a cell")
}

// Returns the other face of the tile that covers a face.
pub fn partner(mesh: Mesh, heights: [Int], face: Int) -> Size {
  side = crossed_side(mesh, heights, face)
  mesh.faces[face].across[side] else panic("no tile crosses the border")
}

pub fn tile_on(mesh: Mesh, heights: [Int], face: Int) -> Tile {
  Tile(mesh.faces[face].cell, mesh.faces[partner(mesh, heights, face)].cell)
}

// Returns every tile, in the reading order of their dark cells.
pub fn tiles(mesh: Mesh, heights: [Int]) -> List<Tile> {
  var found = List<Tile>()
  for number, face in mesh.faces {
    if face.cell.is_dark() { found.push(tile_on(mesh, heights, number)) }
  }

  found
}
