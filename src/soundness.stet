// What the proofs need to know about a mesh. How its nodes are found isn't proved, so each mesh is
// checked once, when it's made.

part of mesh

pub spec fn Mesh.is_sound(self) -> Bool {
  @links.size <= @points.size
    and is_in_reading_order(@points, @links.size)
    and (every cell, face in @face_numbers { face < @faces.size and @faces[face].cell == cell })
    and (every face in 0..@faces.size {
      every side in 0..@grid.side_count { @is_open_or_walled(face, side) }
    })
    and (every face in 0..@faces.size { @is_level(face) })
    and (every face in 0..@faces.size { @face_at(@faces[face].cell) == face })
    and (every face in 0..@faces.size {
      every side in 0..@grid.side_count { @is_sound_side(face, side) }
    })
    and every node in 0..@links.size {
      @links[node].items().size > 0
        and every link in @links[node].items() { @is_sound_link(node, link) }
    }
}

// Checks the nodes and their links. Only a divided mesh has walls to check as well.
fn Mesh.check(self) -> Bool { @check_sides() and @check_order() and @check_links() }

// Whether a face names every neighbor that it has in the region, so that none is walled off.
spec fn sees_neighbors(grid: Grid, face: Face, face_numbers: Map<Cell, Size>) -> Bool {
  opaque

  every side in 0..grid.side_count {
    if grid.neighbor(face.cell, side) is some(cell) and face_numbers.get(cell) is some(number) {
      face.across[side] == number
    } else {
      face.across[side] is none
    }
  }
}

// A neighbor in the same block is across a side. One in another block is behind a wall, and then
// the dark face of the two has the greater block. proofs/walls.stet shows that no tile lies there.
pub spec fn Mesh.is_open_or_walled(self, face: Int, side: Int) -> Bool {
  opaque

  here = @faces[face]
  cell = @grid.neighbor(here.cell, side) else return here.across[side] is none
  other = @face_numbers.get(cell) else return here.across[side] is none
  there = @faces.get(other) else return false
  if here.block == there.block { return here.across[side] == other }
  here.across[side] is none and here.cell.is_dark() == (here.block > there.block)
}

fn Mesh.check_walls(self) -> Bool {
  claim if result {
    every face in 0..@faces.size {
      every side in 0..@grid.side_count { @is_open_or_walled(face, side) }
    }
  }

  for face in 0..@faces.size {
    for side in 0..@grid.side_count {
      if not @check_wall(face, side) { return false }
    }
  }

  true
}

fn Mesh.check_wall(self, face: Int, side: Int) -> Bool {
  claim if result { @is_open_or_walled(face, side) }

  here = @faces[face]
  cell = @grid.neighbor(here.cell, side) else return here.across[side] is none
  other = @face_at(cell) else return here.across[side] is none
  block = @faces[other].block
  if here.across[side] is some(across) { return across == other and here.block == block }
  if here.cell.is_dark() { here.block > block } else { here.block < block }
}

// Whether the first points are in reading order, with no repeats.
spec fn is_in_reading_order(points: [Point], count: Int) -> Bool {
  opaque

  count <= points.size and every later in 0..count {
    every earlier in 0..later { precedes(points[earlier], points[later]) }
  }
}

spec fn precedes(a: Point, b: Point) -> Bool { a.y < b.y or (a.y == b.y and a.x < b.x) }

// Whether a link's face is dark and has both of its sides, and they end at other nodes.
pub spec fn Mesh.is_sound_link(self, node: Int, link: Link) -> Bool {
  @has_side(link.face, link.nodes[before], node, -Int(link.offsets[before]))
    and @has_side(link.face, node, link.nodes[after], link.offsets[after])
    and @faces[link.face].cell.is_dark()
    and link.nodes[before] != node
    and link.nodes[after] != node
}

spec fn Mesh.has_side(self, face: Int, from: Int, to: Int, shift: Int) -> Bool {
  0 <= face < @faces.size and any side in 0..@grid.side_count {
    @ends(face, side).0 == from and @ends(face, side).1 == to and @shift(face, side) == shift
  }
}

// Unless the mesh is divided, a side starts at its cell's corner and has no shift. On the border,
// it touches no inner node, or else is part of a gap's. Any other side is among the links of each
// inner node that it touches, and the face across it is a neighbor that has the same side.
pub fn Mesh.is_sound_side(self, face: Int, side: Int) -> Bool {
  (from, to) = @ends(face, side)
  shift = @shift(face, side)
  if from >= @points.size or to >= @points.size { return false }
  if not @is_divided() {
    if from == to or shift != 0 { return false }
    if @points[from] != @grid.corner(@faces[face].cell, side) { return false }
  }

  other = @faces[face].across[side] else return from == to or not (@is_inner(from) or @is_inner(to))
  if @is_inner(from) and from == to { return false }
  if @is_inner(from) and not lists(@links[from].items(), after, to, shift) { return false }
  if @is_inner(to) and not lists(@links[to].items(), before, from, -shift) { return false }
  if @is_inner(to)
      and @faces[face].cell.is_dark()
      and not @links[to].items().any(link => link.face == face) {
    return false
  }

  back = @grid.opposite(side)
  other < @faces.size
    and @grid.touches(@faces[face].cell, @faces[other].cell)
    and @faces[other].across[back] == face
    and @ends(other, back) == (from, to)
    and @shift(other, back) == shift
}

fn lists(links: [Link], way: Int, node: Size, offset: Int) -> Bool {
  links.any(link => link.nodes[way] == node and link.offsets[way] == offset)
}

// Whether the shifts around a face add up to 0, as its rises have to.
fn Mesh.is_level(self, face: Int) -> Bool {
  last = if @grid is :squares { @shift(face, 3) } else { 0 }
  @shift(face, 0) + @shift(face, 1) + @shift(face, 2) + last == 0
}

fn Mesh.check_sides(self) -> Bool {
  claim if result {
    every face in 0..@faces.size { @is_level(face) }
  }

  claim if result {
    every face in 0..@faces.size {
      every side in 0..@grid.side_count { @is_sound_side(face, side) }
    }
  }

  for face in 0..@faces.size {
    if not @is_level(face) { return false }
    for side in 0..@grid.side_count {
      if not @is_sound_side(face, side) { return false }
    }
  }

  true
}

fn Mesh.check_order(self) -> Bool {
  claim if result { is_in_reading_order(@points, @links.size) }

  if @links.size > @points.size { return false }
  for node in 1..@links.size {
    (earlier, later) = (@points[node - 1], @points[node])
    if (earlier.y, earlier.x) >= (later.y, later.x) { return false }
  }

  true
}

fn Mesh.check_links(self) -> Bool {
  claim if result {
    @links.size <= @points.size and every node in 0..@links.size {
      @links[node].items().size > 0
        and every link in @links[node].items() { @is_sound_link(node, link) }
    }
  }

  for node, links in @links {
    if links.items().is_empty() { return false }
    for link in links.items() {
      if link.nodes[before] == node or link.nodes[after] == node { return false }
      if not @faces[link.face].cell.is_dark() { return false }
      if not @face_has_side(link.face, link.nodes[before], node, -Int(link.offsets[before])) {
        return false
      }

      if not @face_has_side(link.face, node, link.nodes[after], link.offsets[after]) {
        return false
      }
    }
  }

  @links.size <= @points.size
}

fn Mesh.face_has_side(self, face: Size, from: Size, to: Size, shift: Int) -> Bool {
  claim if result { @has_side(face, from, to, shift) }

  for side in 0..@grid.side_count {
    if @ends(face, side) == (from, to) and @shift(face, side) == shift { return true }
  }

  false
}

// A cell of the same block that touches a face is across exactly one of its sides.
pub proof fn one_side_leads_to(mesh: Mesh, face: Int, other: Int) {
  require mesh.is_sound(), 0 <= face < mesh.faces.size, 0 <= other < mesh.faces.size
  require mesh.grid.touches(mesh.faces[face].cell, mesh.faces[other].cell)
  require mesh.faces[face].block == mesh.faces[other].block

  spec way = mesh.grid.side_toward(mesh.faces[face].cell, mesh.faces[other].cell)
  claim 0 <= way < mesh.grid.side_count
  claim every side in 0..mesh.grid.side_count {
    (mesh.faces[face].across[side] == other) == (side == way)
  }

  mesh.grid.one_neighbor_is(mesh.faces[face].cell, mesh.faces[other].cell)
}

pub proof fn blocks_are_in_order(mesh: Mesh, face: Int, other: Int) {
  require mesh.is_sound(), 0 <= face < mesh.faces.size, 0 <= other < mesh.faces.size
  require mesh.grid.touches(mesh.faces[face].cell, mesh.faces[other].cell)
  claim if mesh.faces[face].cell.is_dark() { mesh.faces[other].block <= mesh.faces[face].block }
}

pub proof fn cells_are_faces(mesh: Mesh) {
  require mesh.is_sound()
  claim every cell: Cell { mesh.cells().has(cell) == (mesh.face_at(cell) is not none) }
}
