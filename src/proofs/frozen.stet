part of frozen

spec fn keeps_its_mate(mesh: Mesh, bounds: Extremes, face: Int) -> Bool {
  every surface: List<Int> {
    if bounds.admit(mesh, surface) {
      heights.mate(mesh, surface, face) == heights.mate(mesh, bounds.lowest, face)
    }
  }
}

// The lowest covering after one flip up at each node that can ever move, up to a rank.
spec fn raised(mesh: Mesh, bounds: Extremes, ranks: [Int], last: Int) -> [Int] {
  range_list(0, bounds.lowest.size).map(node => raised_at(mesh, bounds, ranks, last, node))
}

spec fn raised_at(mesh: Mesh, bounds: Extremes, ranks: [Int], last: Int, node: Int) -> Int {
  low = bounds.lowest.get(node) else 0
  can_move = low < (bounds.highest.get(node) else 0)
  if can_move and (ranks.get(node) else 0) <= last { low + mesh.grid.side_count } else { low }
}

// Whatever has to flip before a node can has a lower rank, and can move too.
proof fn raised_is_a_covering(mesh: Mesh, bounds: Extremes, ranks: [Int], last: Int) {
  require bounds.fit(mesh), ranking.is_valid(mesh, bounds.lowest, ranks)
  claim bounds.admit(mesh, raised(mesh, bounds, ranks, last))
}

// If either end of a tile's side can move, then its lower end can. Raising that one and not the
// other gives a covering without the tile.
proof fn frozen_unless_an_end_moves(mesh: Mesh, bounds: Extremes, face: Int) {
  require bounds.fit(mesh), 0 <= face < mesh.faces.size

  spec side = heights.first_crossed(mesh, bounds.lowest, face)
  spec from = mesh.ends(face, side).0
  spec to = mesh.ends(face, side).1
  claim keeps_its_mate(mesh, bounds, face)
    == (bounds.lowest[from] == bounds.highest[from] and bounds.lowest[to] == bounds.highest[to])

  heights.one_side_is_crossed(mesh, bounds.lowest, face)
  prove heights.fit_side(mesh, bounds.lowest, face, side)
  prove heights.fit_side(mesh, bounds.highest, face, side)
  if bounds.lowest[from] != bounds.highest[from] or bounds.lowest[to] != bounds.highest[to] {
    prove every ranks: List<Int> {
      if ranking.is_valid(mesh, bounds.lowest, ranks) { not keeps_its_mate(mesh, bounds, face) }
    } by {
      prove mesh.is_sound_side(face, side) and heights.is_below(bounds.lowest, bounds.highest)
      prove ranking.is_valid_side(mesh, bounds.lowest, ranks, face, side)
      other = raised(mesh, bounds, ranks, ranks[to])
      raised_is_a_covering(mesh, bounds, ranks, ranks[to])
      extremes.lies_between(mesh, bounds, other)
      prove not heights.is_crossed(mesh, other, face, side)

      // So this covering gives the face a different tile.
      heights.mates_differ(mesh, bounds.lowest, other, face)
    }
  }
}

proof fn shared_if_it_keeps_its_mate(mesh: Mesh, bounds: Extremes, face: Int) {
  require bounds.fit(mesh), 0 <= face < mesh.faces.size
  claim every tile: Tile {
    if tile.dark == mesh.faces[face].cell {
      is_shared(mesh, bounds, tile)
        == (heights.has_tile(mesh, bounds.lowest, tile, mesh.faces.size)
          and keeps_its_mate(mesh, bounds, face))
    }
  }
}

// Each way of laying tiles has heights, and each height map has tiles.
pub proof fn shared_is_always_laid(mesh: Mesh, bounds: Extremes, tile: Tile) {
  require bounds.fit(mesh), peeling.is_possible(mesh)
  claim is_shared(mesh, bounds, tile) == is_always_laid(mesh, tile)

  if is_shared(mesh, bounds, tile) {
    prove every laid: List<Tile> {
      if mesh.grid.is_covering(mesh.cells(), laid) { grid.joins(laid, tile.dark, tile.light) }
    } by {
      thurston.tiles_have_heights(mesh, bounds, laid)
      prove every surface: List<Int> {
        if bounds.admit(mesh, surface) and thurston.follow(mesh, surface, laid) {
          grid.joins(laid, tile.dark, tile.light)
        }
      } by {
        thurston.heights_describe(mesh, surface, laid)
      }
    }
  }

  if is_always_laid(mesh, tile) {
    prove every surface: List<Int> {
      if bounds.admit(mesh, surface) { heights.has_tile(mesh, surface, tile, mesh.faces.size) }
    } by {
      heights.listed_is_a_covering(mesh, surface)
    }
  }
}
