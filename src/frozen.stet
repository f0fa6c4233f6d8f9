// Finds the tiles that all coverings share.
//
// It isn't enough for a tile to be in both the lowest and the highest covering, since it may be
// turned on the way between them and then turned back. A tile is frozen exactly when neither end of
// the side that it crosses can ever flip.

part proofs/frozen

import ./extremes { Extremes }
import ./grid { Tile }
import ./heights
import ./mesh { Mesh }
import ./peeling
import ./proofs/thurston
import ./ranking

fn is_frozen(mesh: Mesh, bounds: Extremes, face: Int) -> Bool {
  proved require bounds.fit(mesh), 0 <= face < mesh.faces.size
  claim result == keeps_its_mate(mesh, bounds, face)

  proof frozen_unless_an_end_moves(mesh, bounds, face)
  (from, to) = mesh.ends(face, heights.crossed_side(mesh, bounds.lowest, face))
  bounds.lowest[from] == bounds.highest[from] and bounds.lowest[to] == bounds.highest[to]
}

// Whether every way of laying tiles has this one.
pub spec fn is_always_laid(mesh: Mesh, tile: Tile) -> Bool {
  tile.dark.is_dark() and every laid: List<Tile> {
    if mesh.grid.is_covering(mesh.cells(), laid) { grid.joins(laid, tile.dark, tile.light) }
  }
}

// Whether every height map has this tile.
pub spec fn is_shared(mesh: Mesh, bounds: Extremes, tile: Tile) -> Bool {
  every surface: List<Int> {
    if bounds.admit(mesh, surface) { heights.has_tile(mesh, surface, tile, mesh.faces.size) }
  }
}

pub fn tiles(mesh: Mesh, bounds: Extremes) -> List<Tile> {
  proved require bounds.fit(mesh)
  claim every tile: Tile { result.has(tile) == is_shared(mesh, bounds, tile) }
  claim result.all_distinct(tile => tile)

  var found = List<Tile>()
  for number, face in mesh.faces {
    invariant every tile: Tile {
      found.has(tile)
        == (is_shared(mesh, bounds, tile) and heights.has_tile(mesh, bounds.lowest, tile, number))
    }

    invariant found.all_distinct(tile => tile)

    proof shared_if_it_keeps_its_mate(mesh, bounds, number)
    if face.cell.is_dark() and is_frozen(mesh, bounds, number) {
      found.push(heights.tile_on(mesh, bounds.lowest, number))
    }
  }

  found
}

// Groups the frozen tiles into areas that are joined by their sides.
pub fn areas(mesh: Mesh, bounds: Extremes) -> List<List<Tile>> {
  proved require bounds.fit(mesh)
  claim every tile: Tile {
    result.any(area => area.has(tile)) == is_shared(mesh, bounds, tile)
  }

  is_fixed = List.filled_by(mesh.faces.size, face => is_frozen(mesh, bounds, face))
  pieces = mesh.pieces((face, side) => {
    is_fixed[face] and mesh.beyond(mesh.faces[face], side) is some(other) and is_fixed[other]
  })

  var by_piece = Map<Size, List<Tile>>()
  shared = tiles(mesh, bounds)
  for at, tile in shared {
    invariant every _, area in by_piece {
      every each in area { shared.has(each) }
    }

    invariant every done in shared[..at] {
      mesh.face_at(done.dark) is some(its_face)
        and pieces.get(its_face) is some(piece)
        and by_piece.get(piece) is some(area)
        and area.has(done)
    }

    face = mesh.face_at(tile.dark) else panic("a tile is inside its region")
    by_piece.get_or_insert(pieces[face], []).push(tile)
  }

  by_piece.values()
}
