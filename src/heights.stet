// A covering is stored as a height for each node of its mesh.
//
// Along a side, the height rises by 1 unless a tile lies across that side. If one does, it drops by
// 3 among squares and by 2 among triangles. Going around a cell leads back to the same height, so
// exactly one of its sides has a tile across it.

part proofs/heights

import bytes { Bytes }
import json { Json }
import ./grid { Cell, Point, Tile }
import ./mesh { Mesh, after, before, one_side_leads_to }

pub data Corner is Json, Bytes { point: Point, height: Int }

// Whether some heights are those of a covering.
pub spec fn fit(mesh: Mesh, heights: [Int]) -> Bool {
  mesh.is_sound() and heights.size == mesh.points.size and every face in 0..mesh.faces.size {
    every side in 0..mesh.grid.side_count { fit_side(mesh, heights, face, side) }
  }
}

pub spec fn fit_side(mesh: Mesh, heights: [Int], face: Int, side: Int) -> Bool {
  (from, to) = mesh.ends(face, side)
  rise = heights[to] + mesh.shift(face, side) - heights[from]
  rise == 1 or (rise == 1 - mesh.grid.side_count and mesh.faces[face].across[side] is not none)
}

pub spec fn share_border(mesh: Mesh, a: [Int], b: [Int]) -> Bool {
  a.size == b.size and every node in mesh.links.size..a.size { a[node] == b[node] }
}

// Whether a is nowhere higher than b.
pub spec fn is_below(a: [Int], b: [Int]) -> Bool {
  a.size == b.size and every node in 0..a.size { a[node] <= b[node] }
}

// Checks heights that didn't come from flips.
pub fn check_fit(mesh: Mesh, heights: [Int]) -> Bool {
  claim if mesh.is_sound() and result { fit(mesh, heights) }

  if heights.size != mesh.points.size { return false }
  for face in 0..mesh.faces.size {
    for side in 0..mesh.grid.side_count {
      (from, to) = mesh.ends(face, side)
      is_inside = mesh.faces[face].across[side] is not none
      rise = heights[to] + mesh.shift(face, side) - heights[from]
      if rise != 1 and not (is_inside and rise == 1 - mesh.grid.side_count) { return false }
    }
  }

  true
}

// Keep these in this order. A direction's position is its `way`, and gives its `sign`, so that a
// flip needs no branch. Both functions' claims would fail if the cases were swapped.
pub type Direction = down | up

pub fn Direction.reversed(self) -> Direction {
  if self is :up { :down } else { :up }
}

inline fn Direction.sign(self) -> Int {
  claim result == if self is :up { 1 } else { -1 }

  2 * Int(self) - 1
}

// Returns which end of each link decides whether a node can flip in this direction.
inline fn Direction.way(self) -> Int {
  claim result == if self is :up { before } else { after }

  Int(self)
}

// A flip turns the tiles that fill the cells around an inner node, and changes only that node's
// height. It can go up if tiles cross all the sides that lead to the node, and down if they cross
// all those that lead away.
//
// Coins can't be predicted, so this and try_flip have no branch that depends on the direction.
pub inline fn can_flip(mesh: Mesh, heights: [Int], node: Int, direction: Direction) -> Bool {
  claim result == may_flip(mesh, heights, node, direction)

  needed = heights[node] + direction.sign() * (mesh.grid.side_count - 1)
  way = direction.way()
  match mesh.links[node] {
    :two([a, b]) => (a.height(heights, way) == needed) & (b.height(heights, way) == needed)
    :three([a, b, c]) => (a.height(heights, way) == needed)
      & (b.height(heights, way) == needed)
      & (c.height(heights, way) == needed)
    :many(links) => links.all(link => link.height(heights, way) == needed)
  }
}

pub spec fn may_flip(mesh: Mesh, heights: [Int], node: Int, direction: Direction) -> Bool {
  drop = mesh.grid.side_count - 1
  0 <= node < min(mesh.links.size, heights.size) and every link in mesh.links[node].items() {
    match direction {
      :up => heights.get(link.nodes[before]) is some(source)
        and source + link.offsets[before] - drop == heights[node]
      :down => heights.get(link.nodes[after]) is some(target)
        and heights[node] - drop == target + link.offsets[after]
    }
  }
}

// The heights after trying a flip.
pub spec fn nudged(mesh: Mesh, heights: [Int], node: Int, direction: Direction) -> [Int] {
  if not may_flip(mesh, heights, node, direction) { return heights }
  moved(mesh, heights, node, direction)
}

// The heights with one node moved as far as a flip would take it.
pub spec fn moved(mesh: Mesh, heights: [Int], node: Int, direction: Direction) -> [Int] {
  if not 0 <= node < heights.size { return heights }
  step = if direction is :up { mesh.grid.side_count } else { -mesh.grid.side_count }
  heights.with_item_at(node, heights[node] + step)
}

// Makes a flip if it's possible, and returns whether it was.
pub inline fn try_flip(mesh: Mesh, edit heights: [Int], node: Int, direction: Direction) -> Bool {
  proved require fit(mesh, heights), 0 <= node < mesh.links.size
  claim fit(mesh, heights) and share_border(mesh, heights, old heights)
  claim result == may_flip(mesh, old heights, node, direction)
  claim heights == nudged(mesh, old heights, node, direction)
  claim result or heights == old heights

  proof flip_keeps_fit(mesh, heights, node, direction)
  is_possible = can_flip(mesh, heights, node, direction)
  heights[node] += Int(is_possible) * direction.sign() * mesh.grid.side_count
  is_possible
}

// Whether a tile lies across a side.
pub spec fn is_crossed(mesh: Mesh, heights: [Int], face: Int, side: Int) -> Bool {
  (from, to) = mesh.ends(face, side)
  heights.get(from) is some(start)
    and heights.get(to) is some(end)
    and end + mesh.shift(face, side) < start
}

// Returns the side of a face that its tile lies across.
pub fn crossed_side(mesh: Mesh, heights: [Int], face: Int) -> Int {
  claim 0 <= result < mesh.grid.side_count and is_crossed(mesh, heights, face, result)

  for side in 0..mesh.grid.side_count {
    (from, to) = mesh.ends(face, side)
    if heights[to] + mesh.shift(face, side) < heights[from] { return side }
  }

  panic("the height can't rise all the way around a cell")
}

pub spec fn mate(mesh: Mesh, heights: [Int], face: Int) -> Int {
  mesh.faces[face].across[first_crossed(mesh, heights, face)] else -1
}

// Returns the other face of the tile that covers a face.
pub fn partner(mesh: Mesh, heights: [Int], face: Int) -> Size {
  proved require fit(mesh, heights), 0 <= face < mesh.faces.size
  claim result == mate(mesh, heights, face)

  side = crossed_side(mesh, heights, face)
  mesh.faces[face].across[side] else panic("no tile crosses the border")
}

pub fn tile_on(mesh: Mesh, heights: [Int], face: Int) -> Tile {
  proved require fit(mesh, heights), 0 <= face < mesh.faces.size
  claim result == Tile(mesh.faces[face].cell, mesh.faces[mate(mesh, heights, face)].cell)

  Tile(mesh.faces[face].cell, mesh.faces[partner(mesh, heights, face)].cell)
}

// Whether a covering has a tile, with its dark cell among the first count faces.
pub spec fn has_tile(mesh: Mesh, heights: [Int], tile: Tile, count: Int) -> Bool {
  mesh.face_at(tile.dark) is some(face)
    and face < min(count, mesh.faces.size)
    and tile.dark.is_dark()
    and mesh.faces[face].cell == tile.dark
    and mesh.faces.get(mate(mesh, heights, face))?.cell == tile.light
}

// Returns every tile, in the reading order of their dark cells.
pub fn tiles(mesh: Mesh, heights: [Int]) -> List<Tile> {
  proved require fit(mesh, heights)
  claim mesh.grid.is_covering(mesh.cells(), result)
  claim every tile: Tile {
    result.has(tile) == has_tile(mesh, heights, tile, mesh.faces.size)
  }

  var found = List<Tile>()
  for number, face in mesh.faces {
    invariant found == listed(mesh, heights, number)

    proof mates_agree(mesh, heights, number)
    if face.cell.is_dark() { found.push(tile_on(mesh, heights, number)) }
  }

  proof listed_is_a_covering(mesh, heights)
  found
}
