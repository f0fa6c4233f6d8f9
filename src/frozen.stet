// Finds the tiles that all coverings share.
//
// It isn't enough for a tile to be in both the lowest and the highest covering, since it may be
// turned on the way between them and then turned back. A tile is frozen exactly when neither end of
// the side that it crosses can ever flip.

import ./extremes { Extremes }
import ./grid { Tile }
import ./heights
import ./mesh { Mesh }

fn is_frozen(mesh: Mesh, bounds: Extremes, face: Int) -> Bool {
  proved require bounds.fit(mesh), 0 <= face < mesh.faces.size
  claim every surface: List<Int> {
    if result and bounds.admit(mesh, surface) {
      heights.mate(mesh, surface, face) == heights.mate(mesh, bounds.lowest, face)
    }
  }

  (from, to) = mesh.ends(face, heights.crossed_side(mesh, bounds.lowest, face))
  bounds.lowest[from] == bounds.highest[from] and bounds.lowest[to] == bounds.highest[to]
}

pub spec fn is_shared(mesh: Mesh, bounds: Extremes, tile: Tile) -> Bool {
  every surface: List<Int> {
    if bounds.admit(mesh, surface) { heights.has_tile(mesh, surface, tile, mesh.faces.size) }
  }
}

pub fn tiles(mesh: Mesh, bounds: Extremes) -> List<Tile> {
  proved require bounds.fit(mesh)
  claim every tile in result { is_shared(mesh, bounds, tile) }

  var found = List<Tile>()
  for number, face in mesh.faces {
    invariant every tile in found { is_shared(mesh, bounds, tile) }

    if face.cell.is_dark() and is_frozen(mesh, bounds, number) {
      found.push(heights.tile_on(mesh, bounds.lowest, number))
    }
  }

  found
}

// Groups the frozen tiles into areas that are joined by their sides.
pub fn areas(mesh: Mesh, bounds: Extremes) -> List<List<Tile>> {
  proved require bounds.fit(mesh)

  is_fixed = List.filled_by(mesh.faces.size, face => is_frozen(mesh, bounds, face))
  pieces = mesh.pieces((face, side) => {
    is_fixed[face] and mesh.faces[face].across[side] is some(other) and is_fixed[other]
  })

  var by_piece = Map<Size, List<Tile>>()
  for tile in tiles(mesh, bounds) {
    face = mesh.face_at(tile.dark) else panic("a tile is inside its region")
    by_piece.get_or_insert(pieces[face], []).push(tile)
  }

  by_piece.values()
}
