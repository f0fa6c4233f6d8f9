// No way of laying tiles crosses a wall between two blocks, so dividing a mesh loses no covering.
//
// Take the blocks below some number. The base covering pairs their cells with each other, so they
// have as many light cells as dark ones. Their dark cells have no other neighbors, so those use up
// all of the light ones, and leave none for a dark cell beyond the wall. This has no code.

import ../grid { Tile }
import ../heights
import ../mesh { Mesh, blocks_are_in_order }

// The other face of the tile that's laid on a face.
pub spec fn laid_mate(mesh: Mesh, tiles: [Tile], face: Int) -> Int {
  here = mesh.faces.get(face) else return -1
  mesh.face_at(grid.mate(tiles, here.cell)) else -1
}

spec fn is_paired(mesh: Mesh, tiles: [Tile], face: Int) -> Bool {
  other = laid_mate(mesh, tiles, face)
  mesh.faces.get(face) is some(here)
    and mesh.faces.get(other) is some(there)
    and laid_mate(mesh, tiles, other) == face
    and here.cell.is_dark() != there.cell.is_dark()
    and (there.block <= here.block or there.cell.is_dark())
}

proof fn laid_mates_agree(mesh: Mesh, tiles: [Tile], face: Int) {
  require mesh.is_sound(), mesh.grid.is_covering(mesh.cells(), tiles), 0 <= face < mesh.faces.size
  claim is_paired(mesh, tiles, face)

  cell = mesh.faces[face].cell
  grid.has_one_mate(mesh.grid, mesh.cells(), tiles, cell)
  grid.has_one_mate(mesh.grid, mesh.cells(), tiles, grid.mate(tiles, cell))
  other = laid_mate(mesh, tiles, face)
  prove 0 <= other < mesh.faces.size and mesh.faces[other].cell == grid.mate(tiles, cell)
  blocks_are_in_order(mesh, face, other)
}

spec fn is_dark_below(mesh: Mesh, face: Int, block: Int) -> Bool {
  mesh.faces.get(face) is some(here) and here.cell.is_dark() and here.block < block
}

// Follows a laid tile from a face, and then a tile of the base covering.
spec fn next_face(mesh: Mesh, base: [Int], tiles: [Tile], face: Int) -> Int {
  other = laid_mate(mesh, tiles, face)
  if 0 <= other < mesh.faces.size { heights.mate(mesh, base, other) } else { -1 }
}

spec fn previous_face(mesh: Mesh, base: [Int], tiles: [Tile], face: Int) -> Int {
  if not 0 <= face < mesh.faces.size { return -1 }
  laid_mate(mesh, tiles, heights.mate(mesh, base, face))
}

proof fn next_is_no_greater(mesh: Mesh, base: [Int], tiles: [Tile], face: Int, block: Int) {
  require heights.fit(mesh, base), mesh.grid.is_covering(mesh.cells(), tiles)
  require 0 <= face < mesh.faces.size, mesh.faces[face].cell.is_dark()

  spec next = next_face(mesh, base, tiles, face)
  claim previous_face(mesh, base, tiles, next) == face
  claim if is_dark_below(mesh, face, block) { is_dark_below(mesh, next, block) }
  claim stays_in_block(mesh, tiles, face) or is_dark_below(mesh, next, mesh.faces[face].block)

  laid_mates_agree(mesh, tiles, face)
  heights.mates_agree(mesh, base, laid_mate(mesh, tiles, face))
  heights.mates_share_a_block(mesh, base, laid_mate(mesh, tiles, face))
}

pub spec fn stays_in_block(mesh: Mesh, tiles: [Tile], face: Int) -> Bool {
  mesh.faces.get(face) is some(here)
    and mesh.faces.get(laid_mate(mesh, tiles, face)) is some(there)
    and here.block == there.block
}

proof fn no_dark_face_leaves(mesh: Mesh, base: [Int], tiles: [Tile], face: Int) {
  require heights.fit(mesh, base), mesh.grid.is_covering(mesh.cells(), tiles)
  require 0 <= face < mesh.faces.size, mesh.faces[face].cell.is_dark()
  claim stays_in_block(mesh, tiles, face)

  if not stays_in_block(mesh, tiles, face) {
    block = mesh.faces[face].block
    below = range_list(0, mesh.faces.size).filter(each => is_dark_below(mesh, each, block))
    crowd = below + [face]
    prove every each in crowd {
      is_dark_below(mesh, next_face(mesh, base, tiles, each), block)
        and previous_face(mesh, base, tiles, next_face(mesh, base, tiles, each)) == each
    } by {
      next_is_no_greater(mesh, base, tiles, each, block)
    }

    prove crowd.all_distinct(each => each)
    prove every other in 0..mesh.faces.size {
      if is_dark_below(mesh, other, block) { below.has(other) }
    } by {
      prove range_list(0, mesh.faces.size)[other] == other
    }

    // The crowd's faces all lead to different ones below, but it has one too many.
    prove crowd.all_distinct(each => next_face(mesh, base, tiles, each))
    pigeonhole(crowd, each => next_face(mesh, base, tiles, each), below)
  }
}

pub proof fn no_tile_crosses(mesh: Mesh, base: [Int], tiles: [Tile], face: Int) {
  require heights.fit(mesh, base), mesh.grid.is_covering(mesh.cells(), tiles)
  require 0 <= face < mesh.faces.size
  claim stays_in_block(mesh, tiles, face)

  laid_mates_agree(mesh, tiles, face)
  dark = if mesh.faces[face].cell.is_dark() { face } else { laid_mate(mesh, tiles, face) }
  no_dark_face_leaves(mesh, base, tiles, dark)
}
