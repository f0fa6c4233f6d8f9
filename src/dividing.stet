// The mesh of a region that has holes.
//
// A side that no covering has a tile across might as well be a wall. The walls divide a region into
// blocks, which are covered independently of each other. Within a block, the tight loops are just
// the cells around each inner point, and the cells around each gap, whatever the gap holds.
//
// No tile crosses a block's border, so the heights along it only ever move together. So a divided
// mesh has a single node for a block's whole outer border, and a single inner node for the whole
// border of each gap. A ring is then a flip at that node, like any other.
//
// The shifts are the rises of one covering, the base, in which every node is at 0. A node's height
// says how far it has moved since then, relative to its block's outer border.

part of mesh

// partners pairs the faces as the base does, and blocks has each face's block.
pub fn Mesh.divided(self, partners: [Size], blocks: [u32]) -> Mesh {
  proved require @is_sound()
  claim result.is_sound() and result.grid == @grid and result.cells() == @cells()
  claim result.is_divided()

  faces = List.filled_by(@faces.size, number => @walled_face(number, partners, blocks))
  first_slots = join_borders(@grid, faces)
  nodes = find_loops(@grid, faces, first_slots)
  var mesh = assemble(@grid, faces, @face_numbers, first_slots, nodes)
  mesh.relief = Frozen.of(Relief(self, mesh))
  if not mesh.check_walls() or not mesh.check() { panic("the mesh was divided wrongly") }
  mesh
}

fn Mesh.walled_face(self, number: Size, partners: [Size], blocks: [u32]) -> Face {
  claim result.cell == @faces[number].cell

  var face = Face { ..@faces[number], block: blocks[number] }
  for side in 0..@grid.side_count {
    face.shifts[side] = if face.across[side] == partners[number] {
      i8(1 - @grid.side_count)
    } else {
      1
    }

    if face.across[side] is some(other) and blocks[other] != face.block { face.across[side] = none }
  }

  face
}

// Returns, for each slot, the first slot that's at the same corner or on the same border.
fn join_borders(grid: Grid, faces: [Face]) -> List<Size> {
  var joined = join_corners(grid, faces, (_, _) => true)
  for number, face in faces {
    for side in 0..grid.side_count {
      if face.across[side] is none {
        _ = joined.union(slot(number, side), slot(number, grid.following(side)))
      }
    }
  }

  joined.labels(slot(faces.size, 0))
}

// Each node is at the first of its points in reading order, which is the one that names its flip.
fn find_loops(grid: Grid, faces: [Face], first_slots: [Size]) -> List<Node> {
  var nodes = List<Node>(), places = List<Size>.filled(first_slots.size, 0)
  var is_started = List.filled(faces.size, false)
  for number, face in faces {
    for corner in 0..grid.side_count {
      (at, point) = (slot(number, corner), grid.corner(face.cell, corner))
      if first_slots[at] == at {
        places[at] = nodes.size
        nodes.push(Node { slot: at, point, is_on_border: false })
      }

      edit node = nodes[places[first_slots[at]]]
      if (point.y, point.x) < (node.point.y, node.point.x) { node.point = point }
    }

    // Nothing in a block is to the left of its first face, so that side is on its outer border.
    if not replace(edit is_started[face.block], true) {
      nodes[places[first_slots[slot(number, grid.left_side(face.cell))]]].is_on_border = true
    }
  }

  nodes
}
