// Works out the heights of a covering that's given as a list of tiles.

import ./grid { Cell, Tile }
import ./heights
import ./mesh { Mesh }

pub type BadTiles = not_neighbors(Tile) | outside(Cell) | covered_twice(Cell) | uncovered(Cell)

BadTiles is Shown {
  fn text(self) -> LogLine {
    match self {
      :not_neighbors(tile) => "the cells {tile.dark} and {tile.light} don't share a side"
      :outside(cell) => "the cell {cell} is outside the region"
      :covered_twice(cell) => "the cell {cell} is covered twice"
      :uncovered(cell) => "the cell {cell} isn't covered"
    }
  }
}

// The border's heights are taken from another covering of the same mesh.
pub fn heights_of(mesh: Mesh, tiles: [Tile], other: [Int]) -> List<Int> fails BadTiles {
  claim if succeeds and mesh.is_sound() { heights.fit(mesh, result) }
  claim if succeeds { heights.share_border(mesh, result, other) }

  partners = find_partners(mesh, tiles)
  var found = copy other, is_known = List.filled_by(other.size, node => not mesh.is_inner(node))
  for number, face in mesh.faces {
    // A face's left side is on the border, or belongs to the face before it.
    known = face.corners[..mesh.grid.side_count].find_where(node => is_known[node])
    var side = known else panic("a face's left side is already done")
    for _ in 1..mesh.grid.side_count {
      (from, to) = mesh.ends(number, side)
      rise = if face.across[side] == partners[number] { 1 - mesh.grid.side_count } else { 1 }
      if mesh.is_inner(to) { found[to] = found[from] + rise }
      is_known[to] = true
      side = mesh.grid.following(side)
    }
  }

  if not heights.check_fit(mesh, found) { panic("tiles that cover a region have heights") }
  found
}

// Returns the other face of each face's tile.
fn find_partners(mesh: Mesh, tiles: [Tile]) -> List<Size> fails BadTiles {
  var partners = List<Size?>.filled(mesh.faces.size, none)
  for tile in tiles {
    if not mesh.grid.touches(tile.dark, tile.light) { fail :not_neighbors(tile) }
    dark = mesh.face_at(tile.dark) else fail :outside(tile.dark)
    light = mesh.face_at(tile.light) else fail :outside(tile.light)
    if replace(edit partners[dark], light) is not none { fail :covered_twice(tile.dark) }
    if replace(edit partners[light], dark) is not none { fail :covered_twice(tile.light) }
  }

  List.filled_by(partners.size, number => {
    partners[number] else fail BadTiles.uncovered(mesh.faces[number].cell)
  })
}
