part of laying

// Whether some heights are those of a covering that has a tile on two faces.
pub spec fn joins(mesh: Mesh, surface: [Int], face: Int, other: Int) -> Bool {
  heights.fit(mesh, surface)
    and 0 <= face < mesh.faces.size
    and heights.mate(mesh, surface, face) == other
}

pub spec fn are_never_joined(mesh: Mesh, start: [Int], face: Int, other: Int) -> Bool {
  every goal: List<Int> {
    if heights.share_border(mesh, goal, start) { not joins(mesh, goal, face, other) }
  }
}

// Whether some flips join two faces, and any others that do are more, or as many and end no higher.
pub spec fn is_nearest(
  mesh: Mesh,
  start: [Int],
  face: Int,
  other: Int,
  flips: [Flip],
  end: [Int],
) -> Bool {
  joins(mesh, end, face, other)
    and route.leads_to(mesh, start, flips, end)
    and every goal: List<Int> {
      every rival: List<Flip> {
        if joins(mesh, goal, face, other) and route.leads_to(mesh, start, rival, goal) {
          flips.size < rival.size or (flips.size == rival.size and heights.is_below(goal, end))
        }
      }
    }
}

// The end of a side that has to flip this way for a tile to lie across it.
spec fn leading_end(mesh: Mesh, face: Int, side: Int, direction: Direction) -> Int {
  if direction is :up { mesh.ends(face, side).0 } else { mesh.ends(face, side).1 }
}

// Flips never move the border.
proof fn routes_keep_the_border(mesh: Mesh, start: [Int]) {
  claim every goal: List<Int> {
    every rival: List<Flip> {
      if route.leads_to(mesh, start, rival, goal) { heights.share_border(mesh, goal, start) }
    }
  } by {
    route.flips_go_step_by_step(mesh, start, rival, rival.size)
  }
}

// A side's rise can only drop if its start goes up or its end goes down.
proof fn one_end_moves(mesh: Mesh, start: [Int], face: Int, side: Int, other: Int) {
  require heights.fit(mesh, start), 0 <= face < mesh.faces.size, 0 <= side < mesh.grid.side_count
  require mesh.faces[face].across[side] == other, not joins(mesh, start, face, other)

  spec from = mesh.ends(face, side).0
  spec to = mesh.ends(face, side).1
  claim every goal: List<Int> {
    if joins(mesh, goal, face, other) {
      forcing.progress(start, goal, from, :up) > 0 or forcing.progress(start, goal, to, :down) > 0
    }
  } by {
    joined_if_crossed(mesh, goal, face, side, other)
  }
}

proof fn joined_if_crossed(mesh: Mesh, surface: [Int], face: Int, side: Int, other: Int) {
  require heights.fit(mesh, surface), 0 <= face < mesh.faces.size, 0 <= side < mesh.grid.side_count
  require mesh.faces[face].across[side] == other
  claim joins(mesh, surface, face, other) == heights.is_crossed(mesh, surface, face, side)

  heights.one_side_is_crossed(mesh, surface, face)
  if joins(mesh, surface, face, other) { one_side_leads_to(mesh, face, other) }
}

proof fn forced_is_nearest(
  mesh: Mesh,
  start: [Int],
  face: Int,
  side: Int,
  other: Int,
  direction: Direction,
  found: Route,
) {
  require heights.fit(mesh, start), 0 <= face < mesh.faces.size, 0 <= side < mesh.grid.side_count
  require mesh.faces[face].across[side] == other

  spec target = leading_end(mesh, face, side, direction)

  require forcing.is_forced(mesh, start, target, direction, found.flips, found.end)
  require heights.may_flip(mesh, found.end, target, direction.reversed())

  claim joins(mesh, found.end, face, other)
  claim every goal: List<Int> {
    every rival: List<Flip> {
      if heights.fit(mesh, goal)
          and route.leads_to(mesh, start, rival, goal)
          and forcing.progress(start, goal, target, direction) > 0 {
        found.flips.size < rival.size or (found.flips.size == rival.size and found.end == goal)
      }
    }
  } by {
    forcing.forced_is_shortest(mesh, start, target, direction, found, rival, goal)
  }

  // The target can flip back, which needs a tile across this side.
  heights.flip_finds_tiles(mesh, found.end, target, direction.reversed(), face)
  joined_if_crossed(mesh, found.end, face, side, other)
}

// Mates agree, so it makes no difference which of a tile's faces is named first.
pub proof fn has_if_joined(mesh: Mesh, tile: Tile, face: Int, other: Int) {
  require mesh.is_sound(), mesh.face_at(tile.dark) == face, mesh.face_at(tile.light) == other
  claim every surface: List<Int> {
    if heights.fit(mesh, surface) {
      heights.has_tile(mesh, surface, Tile(tile.dark, tile.light), mesh.faces.size)
        == joins(mesh, surface, face, other)
    }
  } by {
    heights.mates_agree(mesh, surface, face)
    heights.mates_agree(mesh, surface, other)
  }
}

pub spec fn is_never_laid(mesh: Mesh, tile: Tile) -> Bool {
  every laid: List<Tile> {
    if mesh.grid.is_covering(mesh.cells(), laid) { not grid.joins(laid, tile.dark, tile.light) }
  }
}

// Each way of laying tiles has heights, so a tile that no heights have is never laid.
pub proof fn no_way_has_it(mesh: Mesh, bounds: Extremes, start: [Int], tile: Tile) {
  require bounds.fit(mesh), peeling.is_possible(mesh), bounds.admit(mesh, start)
  require if mesh.grid.touches(tile.dark, tile.light)
      and mesh.face_at(tile.dark) is some(face)
      and mesh.face_at(tile.light) is some(other) {
    are_never_joined(mesh, start, face, other)
  }

  claim is_never_laid(mesh, tile)

  prove every laid: List<Tile> {
    if mesh.grid.is_covering(mesh.cells(), laid) { not grid.joins(laid, tile.dark, tile.light) }
  } by {
    if mesh.face_at(tile.dark) is some(face) and mesh.face_at(tile.light) is some(other) {
      has_if_joined(mesh, tile, face, other)
    }

    thurston.tiles_have_heights(mesh, bounds, laid)
    prove every surface: List<Int> {
      if bounds.admit(mesh, surface) and thurston.follow(mesh, surface, laid) {
        not grid.joins(laid, tile.dark, tile.light)
      }
    } by {
      thurston.heights_describe(mesh, surface, laid)
    }
  }
}
