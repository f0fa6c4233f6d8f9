// Flips as a user sees them, named by a point and not by a node.

import bytes { Bytes }
import json { Json }
import ./grid { Point, Tile }
import ./heights { Direction }
import ./mesh { Mesh }

// Turns a tight loop: the two dominoes or three lozenges around a point, or a ring of tiles around
// a hole. It's named by the first point inside the loop, in reading order. It raises or lowers its
// own piece's heights inside the loop, by 4 among squares and by 3 among triangles, and no others.
pub data Flip is Json, Bytes { at: Point, direction: Direction }

// Returns the flip that undoes this one.
pub fn Flip.reversed(self) -> Flip { Flip { at: @at, direction: @direction.reversed() } }

// The inner node at a point, found without relying on their order.
pub spec fn node_at(mesh: Mesh, point: Point) -> Int? {
  node = try mesh.points.find(point)
  if node < mesh.links.size { node } else { none }
}

// The heights after a flip, whether or not they're a covering's.
pub spec fn flipped(mesh: Mesh, surface: [Int], flip: Flip) -> [Int] {
  node = node_at(mesh, flip.at) else return surface
  heights.moved(mesh, surface, node, flip.direction)
}

// A flip is possible if it's at an inner node, and leaves the heights of a covering.
pub spec fn is_possible(mesh: Mesh, surface: [Int], flip: Flip) -> Bool {
  node_at(mesh, flip.at) is not none and heights.fit(mesh, flipped(mesh, surface, flip))
}

// Returns the flips that are possible, in reading order.
pub fn possible(mesh: Mesh, surface: [Int]) -> List<Flip> {
  proved require heights.fit(mesh, surface)
  claim every flip: Flip { result.has(flip) == is_possible(mesh, surface, flip) }

  var found = List<Flip>()
  for node in 0..mesh.links.size {
    invariant every flip: Flip {
      found.has(flip)
        == (node_at(mesh, flip.at) is some(at)
          and at < node
          and heights.may_flip(mesh, surface, at, flip.direction))
    }

    proof node_is_found(mesh, node)
    at = mesh.points[node]
    if heights.can_flip(mesh, surface, node, :down) { found.push(Flip { at, direction: :down }) }
    if heights.can_flip(mesh, surface, node, :up) { found.push(Flip { at, direction: :up }) }
  }

  prove every flip: Flip { found.has(flip) == is_possible(mesh, surface, flip) } by {
    if node_at(mesh, flip.at) is some(node) {
      heights.may_flip_if_it_fits(mesh, surface, node, flip.direction)
    }
  }

  found
}

// Returns the tiles that a flip would lift, or none if it isn't possible.
pub fn lifted(mesh: Mesh, surface: [Int], flip: Flip) -> List<Tile>? {
  proved require heights.fit(mesh, surface)
  claim (result is not none) == is_possible(mesh, surface, flip)
  claim if result is some(tiles) {
    every tile: Tile { tiles.has(tile) == lifts(mesh, surface, flip, tile) }
  }

  node = try mesh.inner_node_at(flip.at)
  proof heights.may_flip_if_it_fits(mesh, surface, node, flip.direction)
  if not heights.can_flip(mesh, surface, node, flip.direction) { return none }
  found = mesh.links[node].items().map(link => heights.tile_on(mesh, surface, link.face))
  proof node_is_found(mesh, node)
  prove every tile: Tile { found.has(tile) == lifts(mesh, surface, flip, tile) } by {
    lifts_its_links(mesh, surface, flip, node, tile)
  }

  found
}

// Whether a tile is there before a flip, and not after it.
pub spec fn lifts(mesh: Mesh, surface: [Int], flip: Flip, tile: Tile) -> Bool {
  heights.has_tile(mesh, surface, tile, mesh.faces.size)
    and not heights.has_tile(mesh, flipped(mesh, surface, flip), tile, mesh.faces.size)
}

// Makes a flip if it's possible, and returns whether it was.
pub fn try_flip(mesh: Mesh, edit surface: [Int], flip: Flip) -> Bool {
  proved require heights.fit(mesh, surface)
  claim heights.fit(mesh, surface) and heights.share_border(mesh, surface, old surface)
  claim result == is_possible(mesh, old surface, flip)
  claim surface == if result { flipped(mesh, old surface, flip) } else { old surface }

  node = mesh.inner_node_at(flip.at) else return false
  proof heights.may_flip_if_it_fits(mesh, surface, node, flip.direction)
  heights.try_flip(mesh, edit surface, node, flip.direction)
}

pub proof fn node_is_found(mesh: Mesh, node: Int) {
  require mesh.is_sound(), 0 <= node < mesh.links.size
  claim node_at(mesh, mesh.points[node]) == node
}

proof fn lifts_its_links(mesh: Mesh, surface: [Int], flip: Flip, node: Int, tile: Tile) {
  require heights.fit(mesh, surface), node_at(mesh, flip.at) == node
  require heights.may_flip(mesh, surface, node, flip.direction)
  claim lifts(mesh, surface, flip, tile)
    == (heights.has_tile(mesh, surface, tile, mesh.faces.size)
      and any link in mesh.links[node].items() { mesh.face_at(tile.dark) == Int(link.face) })

  if mesh.face_at(tile.dark) is some(face) and tile.dark.is_dark() {
    heights.flip_changes_mates(mesh, surface, node, flip.direction, face)
    prove heights.is_at(mesh, face, node)
      == any link in mesh.links[node].items() { link.face == face }
  }
}
