part of from_tiles

spec fn is_partner(mesh: Mesh, tiles: [Tile], face: Int, other: Int) -> Bool {
  mesh.faces.get(face) is some(here)
    and mesh.faces.get(other) is some(there)
    and grid.joins(tiles, here.cell, there.cell)
}

spec fn are_partners(mesh: Mesh, tiles: [Tile], partners: [Size]) -> Bool {
  partners.size == mesh.faces.size
    and every face, other in partners { is_partner(mesh, tiles, face, other) }
}

proof fn counts_again(tiles: [Tile], at: Int, cell: Cell) {
  require 0 <= at < tiles.size, tiles[at].dark == cell or tiles[at].light == cell
  claim heights.times_covered(tiles, cell) > heights.times_covered(tiles[..at], cell)
}

proof fn partner_is_across(mesh: Mesh, tiles: [Tile], partners: [Size], face: Int) {
  require mesh.is_sound(), mesh.grid.is_covering(mesh.cells(), tiles)
  require are_partners(mesh, tiles, partners), 0 <= face < mesh.faces.size
  claim every side in 0..mesh.grid.side_count {
    thurston.is_laid_across(mesh, tiles, face, side)
      == (mesh.faces[face].across[side] == partners[face])
  }

  grid.has_one_mate(mesh.grid, mesh.cells(), tiles, mesh.faces[face].cell)
}

// Whether some heights follow the tiles, and have the same border as another covering.
spec fn is_answer(mesh: Mesh, tiles: [Tile], other: [Int], surface: [Int]) -> Bool {
  thurston.follow(mesh, surface, tiles) and heights.share_border(mesh, surface, other)
}

// Whether any answer has the heights that are known so far, which include the border's.
spec fn is_right_so_far(
  mesh: Mesh,
  tiles: [Tile],
  other: [Int],
  found: [Int],
  is_known: [Bool],
) -> Bool {
  found.size == other.size
    and is_known.size == other.size
    and (every node in mesh.links.size..other.size { is_known[node] })
    and every surface: List<Int> {
      if is_answer(mesh, tiles, other, surface) {
        every node in 0..other.size {
          if is_known[node] { found[node] == surface[node] }
        }
      }
    }
}

spec fn knows_corners(mesh: Mesh, is_known: [Bool], face: Int) -> Bool {
  mesh.faces.get(face) is some(here)
    and every corner in 0..mesh.grid.side_count { is_known.get(here.corners[corner]) == true }
}
