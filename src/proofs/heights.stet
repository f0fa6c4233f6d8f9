part of heights

// A flip turns every side at its node. Those that were crossed are named in the node's links. Each
// of the others shares a face with one of those, and so wasn't crossed.
pub proof fn flip_keeps_fit(mesh: Mesh, heights: [Int], node: Int, direction: Direction) {
  require fit(mesh, heights), 0 <= node < mesh.links.size
  claim fit(mesh, nudged(mesh, heights, node, direction))

  if may_flip(mesh, heights, node, direction) {
    prove every face in 0..mesh.faces.size {
      every side in 0..mesh.grid.side_count {
        fit_side(mesh, moved(mesh, heights, node, direction), face, side)
      }
    } by {
      one_side_is_crossed(mesh, heights, face)
      flip_finds_tiles(mesh, heights, node, direction, face)
    }
  }
}

// Whether a flip needs a tile to lie across a side.
pub spec fn needs_tile_across(
  mesh: Mesh,
  node: Int,
  direction: Direction,
  face: Int,
  side: Int,
) -> Bool {
  (from, to) = mesh.ends(face, side)
  from != to and node == if direction is :up { to } else { from }
}

pub proof fn flip_finds_tiles(
  mesh: Mesh,
  heights: [Int],
  node: Int,
  direction: Direction,
  face: Int,
) {
  require fit(mesh, heights), may_flip(mesh, heights, node, direction), 0 <= face < mesh.faces.size
  claim every side in 0..mesh.grid.side_count {
    if needs_tile_across(mesh, node, direction, face, side) {
      is_crossed(mesh, heights, face, side)
    }
  }
}

pub spec fn is_at(mesh: Mesh, face: Int, node: Int) -> Bool {
  any side in 0..mesh.grid.side_count { mesh.ends(face, side).1 == node }
}

// A flip gives a new mate to each face at its node, and to no other.
pub proof fn flip_changes_mates(
  mesh: Mesh,
  heights: [Int],
  node: Int,
  direction: Direction,
  face: Int,
) {
  require fit(mesh, heights), may_flip(mesh, heights, node, direction), 0 <= face < mesh.faces.size

  spec next = moved(mesh, heights, node, direction)
  claim (mate(mesh, next, face) != mate(mesh, heights, face)) == is_at(mesh, face, node)

  flip_keeps_fit(mesh, heights, node, direction)
  one_side_is_crossed(mesh, heights, face)
  if is_at(mesh, face, node) {
    flip_finds_tiles(mesh, heights, node, direction, face)
    prove needs_tile_across(mesh, node, direction, face, 0)
      or needs_tile_across(mesh, node, direction, face, 1)
      or needs_tile_across(mesh, node, direction, face, 2)
      or needs_tile_across(mesh, node, direction, face, mesh.grid.side_count - 1)

    // The face's tile lies across that side, and won't after the flip.
    prove not is_crossed(mesh, next, face, first_crossed(mesh, heights, face))
    mates_differ(mesh, heights, next, face)
  }
}

// No two of a face's sides lead to the same neighbor.
pub proof fn mates_differ(mesh: Mesh, a: [Int], b: [Int], face: Int) {
  require fit(mesh, a), fit(mesh, b), 0 <= face < mesh.faces.size
  require not is_crossed(mesh, b, face, first_crossed(mesh, a, face))
  claim mate(mesh, a, face) != mate(mesh, b, face)

  mates_share_a_block(mesh, a, face)
  one_side_leads_to(mesh, face, mate(mesh, a, face))
}

// Looking at a node's links is enough to tell whether moving it would leave a covering.
pub proof fn may_flip_if_it_fits(mesh: Mesh, heights: [Int], node: Int, direction: Direction) {
  require fit(mesh, heights), 0 <= node < mesh.links.size
  claim may_flip(mesh, heights, node, direction) == fit(mesh, moved(mesh, heights, node, direction))

  flip_keeps_fit(mesh, heights, node, direction)
}

// The lower covering can only catch up with the higher one at a node if that one flips too.
pub proof fn flip_keeps_order(
  mesh: Mesh,
  low: [Int],
  high: [Int],
  node: Int,
  direction: Direction,
) {
  require fit(mesh, low), fit(mesh, high), is_below(low, high), 0 <= node < mesh.links.size
  claim is_below(nudged(mesh, low, node, direction), nudged(mesh, high, node, direction))
}

pub spec fn first_crossed(mesh: Mesh, heights: [Int], face: Int) -> Int {
  if is_crossed(mesh, heights, face, 0) { return 0 }
  if is_crossed(mesh, heights, face, 1) { return 1 }
  if is_crossed(mesh, heights, face, 2) { 2 } else { 3 }
}

// The rises around a face add up to 0.
pub proof fn one_side_is_crossed(mesh: Mesh, heights: [Int], face: Int) {
  require fit(mesh, heights), 0 <= face < mesh.faces.size
  claim first_crossed(mesh, heights, face) < mesh.grid.side_count
  claim every side in 0..mesh.grid.side_count {
    is_crossed(mesh, heights, face, side) == (side == first_crossed(mesh, heights, face))
  }
}

pub spec fn is_paired(mesh: Mesh, heights: [Int], face: Int) -> Bool {
  other = mate(mesh, heights, face)
  0 <= other < mesh.faces.size
    and mate(mesh, heights, other) == face
    and mesh.grid.touches(mesh.faces[face].cell, mesh.faces[other].cell)
    and mesh.faces[face].cell.is_dark() != mesh.faces[other].cell.is_dark()
}

// The face across the crossed side sees the same side crossed.
pub proof fn mates_agree(mesh: Mesh, heights: [Int], face: Int) {
  require fit(mesh, heights), 0 <= face < mesh.faces.size
  claim is_paired(mesh, heights, face)

  side = first_crossed(mesh, heights, face)
  prove mesh.is_sound_side(face, side) and fit_side(mesh, heights, face, side)
  other = mate(mesh, heights, face)
  one_side_is_crossed(mesh, heights, other)
}

pub proof fn mates_share_a_block(mesh: Mesh, heights: [Int], face: Int) {
  require fit(mesh, heights), 0 <= face < mesh.faces.size
  claim mesh.faces.get(mate(mesh, heights, face))?.block == mesh.faces[face].block
}

pub proof fn every_face_has_a_mate(mesh: Mesh, heights: [Int]) {
  require fit(mesh, heights)
  claim every face in 0..mesh.faces.size { is_paired(mesh, heights, face) } by {
    mates_agree(mesh, heights, face)
  }
}

// The dark face of the tile that covers a face.
spec fn dark_face(mesh: Mesh, heights: [Int], face: Int) -> Int {
  if mesh.faces[face].cell.is_dark() { face } else { mate(mesh, heights, face) }
}

pub spec fn times_covered(tiles: [Tile], cell: Cell) -> Int {
  tiles.count(tile => tile.dark == cell or tile.light == cell)
}

spec fn is_inside(mesh: Mesh, tile: Tile) -> Bool {
  mesh.grid.touches(tile.dark, tile.light)
    and mesh.cells().has(tile.dark)
    and mesh.cells().has(tile.light)
}

proof fn tile_is_placed(mesh: Mesh, heights: [Int], face: Int, tile: Tile) {
  require fit(mesh, heights), 0 <= face < mesh.faces.size, mesh.faces[face].cell.is_dark()
  require 0 <= mate(mesh, heights, face) < mesh.faces.size
  require tile.dark == mesh.faces[face].cell,
    tile.light == mesh.faces[mate(mesh, heights, face)].cell
  claim is_inside(mesh, tile)
  claim every other in 0..mesh.faces.size {
    cell = mesh.faces[other].cell
    (tile.dark == cell or tile.light == cell) == (dark_face(mesh, heights, other) == face)
  } by {
    mates_agree(mesh, heights, other)
  }

  mates_agree(mesh, heights, face)
}

// The tiles whose dark cells are among the first count faces.
pub spec fn listed(mesh: Mesh, heights: [Int], count: Int) -> [Tile] {
  claim result.size <= max(count, 0)

  face = mesh.faces.get(count - 1) else return []
  earlier = listed(mesh, heights, count - 1)
  if not face.cell.is_dark() { return earlier }
  other = mesh.faces.get(mate(mesh, heights, count - 1)) else return earlier
  earlier + [Tile { dark: face.cell, light: other.cell }]
}

proof fn listed_so_far(mesh: Mesh, heights: [Int], count: Int) {
  require fit(mesh, heights), 0 <= count <= mesh.faces.size

  spec found = listed(mesh, heights, count)
  claim every tile in found { is_inside(mesh, tile) }
  claim every tile: Tile { found.has(tile) == has_tile(mesh, heights, tile, count) }
  claim every other in 0..mesh.faces.size {
    times_covered(found, mesh.faces[other].cell) == Int(dark_face(mesh, heights, other) < count)
  }

  every_face_has_a_mate(mesh, heights)
  if count > 0 {
    face = count - 1
    listed_so_far(mesh, heights, face)
    if mesh.faces[face].cell.is_dark() {
      tile = Tile { dark: mesh.faces[face].cell, light: mesh.faces[mate(mesh, heights, face)].cell }
      tile_is_placed(mesh, heights, face, tile)
      prove found == listed(mesh, heights, face) + [tile]
    }
  }
}

pub proof fn listed_is_a_covering(mesh: Mesh, heights: [Int]) {
  require fit(mesh, heights)

  spec found = listed(mesh, heights, mesh.faces.size)
  claim mesh.grid.is_covering(mesh.cells(), found)
  claim every tile: Tile {
    found.has(tile) == has_tile(mesh, heights, tile, mesh.faces.size)
  }

  listed_so_far(mesh, heights, mesh.faces.size)
}

pub spec fn is_step(mesh: Mesh, heights: [Int], from: Int, to: Int, shift: Int) -> Bool {
  0 <= from < heights.size
    and 0 <= to < heights.size
    and (heights[to] + shift - heights[from] == 1
      or heights[to] + shift - heights[from] == 1 - mesh.grid.side_count)
}

pub proof fn links_are_sides(mesh: Mesh, heights: [Int], node: Int) {
  require fit(mesh, heights), 0 <= node < mesh.links.size
  claim every link in mesh.links[node].items() {
    is_step(mesh, heights, link.nodes[before], node, -Int(link.offsets[before]))
      and is_step(mesh, heights, node, link.nodes[after], link.offsets[after])
  }
}
