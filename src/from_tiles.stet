// Works out the heights of a covering that's given as a list of tiles.

part proofs/from_tiles

import ./extremes { Extremes }
import ./grid { Cell, Grid, Tile }
import ./heights
import ./mesh { Mesh, cells_are_faces }
import ./peeling
import ./proofs/thurston

pub type BadTiles = not_neighbors(Tile) | outside(Cell) | covered_twice(Cell) | uncovered(Cell)

BadTiles is Shown {
  fn text(self) -> LogLine {
    match self {
      :not_neighbors(tile) => "the cells {tile.dark} and {tile.light} don't share a side"
      :outside(cell) => "the cell {cell} is outside the region"
      :covered_twice(cell) => "the cell {cell} is covered twice"
      :uncovered(cell) => "the cell {cell} isn't covered"
    }
  }
}

// Whether the tile or cell that's named really has that fault.
pub spec fn BadTiles.is_true_of(self, grid: Grid, cells: [Cell], tiles: [Tile]) -> Bool {
  match self {
    :not_neighbors(tile) => tiles.has(tile) and not grid.touches(tile.dark, tile.light)
    :outside(cell) => not cells.has(cell) and heights.times_covered(tiles, cell) >= 1
    :covered_twice(cell) => cells.has(cell) and heights.times_covered(tiles, cell) >= 2
    :uncovered(cell) => cells.has(cell) and heights.times_covered(tiles, cell) == 0
  }
}

pub fn heights_of(mesh: Mesh, bounds: Extremes, tiles: [Tile]) -> List<Int> fails BadTiles {
  proved require bounds.fit(mesh), peeling.is_possible(mesh)
  claim succeeds == mesh.grid.is_covering(mesh.cells(), tiles)
  claim if fails BadTiles(reason) { reason.is_true_of(mesh.grid, mesh.cells(), tiles) }
  claim if succeeds {
    bounds.admit(mesh, result) and thurston.describe(mesh, result, tiles)
  }

  claim every surface: List<Int> {
    if succeeds and bounds.admit(mesh, surface) and thurston.describe(mesh, surface, tiles) {
      surface == result
    }
  }

  partners = find_partners(mesh, tiles)
  found = spread(mesh, tiles, partners, bounds.lowest)
  proof thurston.tiles_have_heights(mesh, bounds, tiles)
  proof thurston.heights_describe(mesh, found, tiles)
  prove every surface: List<Int> {
    if bounds.admit(mesh, surface) and thurston.describe(mesh, surface, tiles) { surface == found }
  } by {
    thurston.heights_follow(mesh, surface, tiles)
  }

  found
}

// Works inward from the border, whose heights are taken from another covering of the same mesh.
fn spread(mesh: Mesh, tiles: [Tile], partners: [Size], other: [Int]) -> List<Int> {
  proved require heights.fit(mesh, other), mesh.grid.is_covering(mesh.cells(), tiles)
  proved require are_partners(mesh, tiles, partners)
  claim every surface: List<Int> {
    if is_answer(mesh, tiles, other, surface) { surface == result }
  }

  var found = copy other, is_known = List.filled_by(other.size, node => not mesh.is_inner(node))
  for number, face in mesh.faces {
    invariant is_right_so_far(mesh, tiles, other, found, is_known)

    // Each face gets all of its corners in its turn, so no node is left out.
    invariant every done in 0..number { knows_corners(mesh, is_known, done) }

    // A face's left side is on the border, or belongs to the face before it.
    known = face.corners[..mesh.grid.side_count].find_where(node => is_known[node])
    first = known else panic("a face's left side is already done")
    proof partner_is_across(mesh, tiles, partners, number)
    var side = first
    for step in 1..mesh.grid.side_count {
      invariant is_right_so_far(mesh, tiles, other, found, is_known)
      invariant every done in 0..number { knows_corners(mesh, is_known, done) }
      invariant side == (first + step - 1) % mesh.grid.side_count
      invariant every corner in 0..mesh.grid.side_count {
        if (corner - first).floor_mod(mesh.grid.side_count) < step {
          is_known[face.corners[corner]]
        }
      }

      (from, to) = mesh.ends(number, side)
      drop = if face.across[side] == partners[number] { mesh.grid.side_count } else { 0 }
      rise = 1 - drop - mesh.shift(number, side)
      prove mesh.is_sound_side(number, side) and is_known[from]
      prove every surface: List<Int> {
        if is_answer(mesh, tiles, other, surface) { surface[to] == found[from] + rise }
      } by {
        prove thurston.follow_side(mesh, surface, tiles, number, side)
      }

      if mesh.is_inner(to) { found[to] = found[from] + rise }
      is_known[to] = true
      side = mesh.grid.following(side)
    }
  }

  // Each inner node is on a side, and so is a corner of some face.
  prove every node in 0..found.size { is_known[node] } by {
    if mesh.is_inner(node) { prove mesh.is_sound_link(node, mesh.links[node].items()[0]) }
  }

  found
}

// Returns the other face of each face's tile.
fn find_partners(mesh: Mesh, tiles: [Tile]) -> List<Size> fails BadTiles {
  proved require mesh.is_sound()
  claim succeeds == mesh.grid.is_covering(mesh.cells(), tiles)
  claim if fails BadTiles(reason) { reason.is_true_of(mesh.grid, mesh.cells(), tiles) }
  claim if succeeds { are_partners(mesh, tiles, result) }

  proof cells_are_faces(mesh)
  var partners = List<Size?>.filled(mesh.faces.size, none)
  for at, tile in tiles {
    invariant every laid in tiles[..at] {
      mesh.grid.touches(laid.dark, laid.light)
        and mesh.cells().has(laid.dark)
        and mesh.cells().has(laid.light)
    }

    invariant every face in 0..mesh.faces.size {
      heights.times_covered(tiles[..at], mesh.faces[face].cell) == Int(partners[face] is not none)
    }

    invariant every face in 0..mesh.faces.size {
      if partners[face] is some(other) { is_partner(mesh, tiles, face, other) }
    }

    (dark, light) = faces_of(mesh, tile)
    proof counts_again(tiles, at, tile.dark)
    proof counts_again(tiles, at, tile.light)
    if replace(edit partners[dark], light) is not none { fail :covered_twice(tile.dark) }
    if replace(edit partners[light], dark) is not none { fail :covered_twice(tile.light) }
  }

  List.filled_by(partners.size, number => {
    partners[number] else fail BadTiles.uncovered(mesh.faces[number].cell)
  })
}

// Returns the faces under a tile, starting with the one that it calls dark.
pub fn faces_of(mesh: Mesh, tile: Tile) -> (Size, Size) fails BadTiles {
  if not mesh.grid.touches(tile.dark, tile.light) { fail :not_neighbors(tile) }
  dark = mesh.face_at(tile.dark) else fail :outside(tile.dark)
  light = mesh.face_at(tile.light) else fail :outside(tile.light)
  (dark, light)
}
