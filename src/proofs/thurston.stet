// Thurston's theorem: each way of laying tiles on a region has a height for each node of its mesh.
//
// The package and its other proofs only deal in heights. This is what makes them about tiles. It
// has no code, and src/peeling.stet explains the argument.

import ../extremes { Extremes }
import ../grid { Tile, max_sides }
import ../heights
import ../mesh { Mesh, one_side_leads_to }
import ../peeling { Peeling }
import ./walls

// Whether one of the tiles lies across a side.
pub spec fn is_laid_across(mesh: Mesh, tiles: [Tile], face: Int, side: Int) -> Bool {
  mesh.faces.get(face) is some(here)
    and here.across.get(side) is some(some(other))
    and mesh.faces.get(other) is some(there)
    and grid.joins(tiles, here.cell, there.cell)
}

// How much higher the node at the end of a side is than the one at its start.
pub spec fn rise(mesh: Mesh, tiles: [Tile], face: Int, side: Int) -> Int {
  if not 0 <= face < mesh.faces.size or not 0 <= side < max_sides { return 0 }
  drop = if is_laid_across(mesh, tiles, face, side) { mesh.grid.side_count } else { 0 }
  1 - drop - mesh.shift(face, side)
}

// Whether some heights drop across each of the tiles, and rise by 1 along every other side.
pub spec fn follow(mesh: Mesh, surface: [Int], tiles: [Tile]) -> Bool {
  surface.size == mesh.points.size and every face in 0..mesh.faces.size {
    every side in 0..mesh.grid.side_count { follow_side(mesh, surface, tiles, face, side) }
  }
}

pub spec fn follow_side(mesh: Mesh, surface: [Int], tiles: [Tile], face: Int, side: Int) -> Bool {
  (from, to) = mesh.ends(face, side)
  surface.get(from) is some(start)
    and surface.get(to) is some(end)
    and end - start == rise(mesh, tiles, face, side)
}

// The side of a face that its tile lies across.
pub spec fn laid_side(mesh: Mesh, tiles: [Tile], face: Int) -> Int {
  if is_laid_across(mesh, tiles, face, 0) { return 0 }
  if is_laid_across(mesh, tiles, face, 1) { return 1 }
  if is_laid_across(mesh, tiles, face, 2) { 2 } else { 3 }
}

pub proof fn one_side_is_laid_across(mesh: Mesh, base: [Int], tiles: [Tile], face: Int) {
  require heights.fit(mesh, base), mesh.grid.is_covering(mesh.cells(), tiles)
  require 0 <= face < mesh.faces.size
  claim laid_side(mesh, tiles, face) < mesh.grid.side_count
  claim every side in 0..mesh.grid.side_count {
    is_laid_across(mesh, tiles, face, side) == (side == laid_side(mesh, tiles, face))
  }

  cell = mesh.faces[face].cell
  grid.has_one_mate(mesh.grid, mesh.cells(), tiles, cell)
  other = mesh.face_at(grid.mate(tiles, cell)) else -1
  walls.no_tile_crosses(mesh, base, tiles, face)
  one_side_leads_to(mesh, face, other)
}

// A node's height, from following its stem back to the border, whose heights are base's.
spec fn height(mesh: Mesh, plan: Peeling, base: [Int], tiles: [Tile], node: Int) -> Int {
  decreases if 0 <= node < mesh.links.size { node + 1 } else { 0 }

  if node >= mesh.links.size or not plan.has_stem(mesh, node) { return base.get(node) else 0 }
  stem = plan.stems[node]
  from = mesh.ends(stem.face, stem.side).0
  height(mesh, plan, base, tiles, from) + rise(mesh, tiles, stem.face, stem.side)
}

pub spec fn along_stems(mesh: Mesh, plan: Peeling, base: [Int], tiles: [Tile]) -> [Int] {
  range_list(0, base.size).map(node => height(mesh, plan, base, tiles, node))
}

// Whether the heights that the stems give are right along a side.
spec fn agrees(
  mesh: Mesh,
  plan: Peeling,
  base: [Int],
  tiles: [Tile],
  face: Int,
  side: Int,
) -> Bool {
  (from, to) = mesh.ends(face, side)
  height(mesh, plan, base, tiles, to) - height(mesh, plan, base, tiles, from)
    == rise(mesh, tiles, face, side)
}

// A face's settled sides agree, and it has at most one other.
proof fn face_agrees(mesh: Mesh, plan: Peeling, base: [Int], tiles: [Tile], face: Int) {
  require heights.fit(mesh, base), plan.is_valid(mesh), 0 <= face < mesh.faces.size
  require mesh.grid.is_covering(mesh.cells(), tiles)
  claim every side in 0..mesh.grid.side_count { agrees(mesh, plan, base, tiles, face, side) }
  decreases plan.turns[face]

  prove every side in 0..mesh.grid.side_count {
    if plan.is_settled(mesh, face, side) { agrees(mesh, plan, base, tiles, face, side) }
  } by {
    if mesh.faces[face].across[side] is some(other) {
      back = mesh.grid.opposite(side)
      prove rise(mesh, tiles, other, back) == rise(mesh, tiles, face, side)
      if plan.turns[other] < plan.turns[face] { face_agrees(mesh, plan, base, tiles, other) }
    }
  }

  prove plan.can_peel(mesh, face)

  one_side_is_laid_across(mesh, base, tiles, face)
}

pub proof fn stems_give_heights(mesh: Mesh, plan: Peeling, base: [Int], tiles: [Tile]) {
  require heights.fit(mesh, base), plan.is_valid(mesh), mesh.grid.is_covering(mesh.cells(), tiles)

  spec surface = along_stems(mesh, plan, base, tiles)
  claim follow(mesh, surface, tiles) and heights.share_border(mesh, surface, base)

  prove every face in 0..mesh.faces.size {
    every side in 0..mesh.grid.side_count { follow_side(mesh, surface, tiles, face, side) }
  } by {
    face_agrees(mesh, plan, base, tiles, face)
  }
}

// Whether some heights are those of these very tiles.
pub spec fn describe(mesh: Mesh, surface: [Int], tiles: [Tile]) -> Bool {
  every tile: Tile {
    heights.has_tile(mesh, surface, tile, mesh.faces.size)
      == (tile.dark.is_dark() and grid.joins(tiles, tile.dark, tile.light))
  }
}

pub proof fn heights_describe(mesh: Mesh, surface: [Int], tiles: [Tile]) {
  require mesh.is_sound(), mesh.grid.is_covering(mesh.cells(), tiles), follow(mesh, surface, tiles)
  claim heights.fit(mesh, surface) and describe(mesh, surface, tiles)

  prove every tile: Tile {
    heights.has_tile(mesh, surface, tile, mesh.faces.size)
      == (tile.dark.is_dark() and grid.joins(tiles, tile.dark, tile.light))
  } by {
    if mesh.face_at(tile.dark) is some(face) {
      grid.has_one_mate(mesh.grid, mesh.cells(), tiles, tile.dark)
    }
  }
}

pub proof fn heights_follow(mesh: Mesh, surface: [Int], tiles: [Tile]) {
  require heights.fit(mesh, surface), describe(mesh, surface, tiles)
  require mesh.grid.is_covering(mesh.cells(), tiles)
  claim follow(mesh, surface, tiles)

  prove every face in 0..mesh.faces.size {
    every side in 0..mesh.grid.side_count { follow_side(mesh, surface, tiles, face, side) }
  } by {
    heights.mates_agree(mesh, surface, face)
    heights.one_side_is_crossed(mesh, surface, face)
    one_side_is_laid_across(mesh, surface, tiles, face)
    prove is_laid_across(mesh, tiles, face, heights.first_crossed(mesh, surface, face))
  }
}

pub spec fn has_heights(mesh: Mesh, bounds: Extremes, tiles: [Tile]) -> Bool {
  any surface: List<Int> { bounds.admit(mesh, surface) and follow(mesh, surface, tiles) }
}

pub proof fn tiles_have_heights(mesh: Mesh, bounds: Extremes, tiles: [Tile]) {
  require bounds.fit(mesh), peeling.is_possible(mesh), mesh.grid.is_covering(mesh.cells(), tiles)
  claim has_heights(mesh, bounds, tiles)

  prove every plan: Peeling {
    if plan.is_valid(mesh) { has_heights(mesh, bounds, tiles) }
  } by {
    surface = along_stems(mesh, plan, bounds.lowest, tiles)
    stems_give_heights(mesh, plan, bounds.lowest, tiles)

    // A proof's numbers have no limit, so these still have to be shown to fit in a List<Int>.
    extremes.lies_between(mesh, bounds, surface)
  }
}
