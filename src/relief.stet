// Turns a covering's stored heights into its height map. Without holes, the two are the same.
//
// A divided mesh only stores how far each node has moved within its block. A corner's height is its
// height in the base covering, plus that of its node, plus that of every ring around its block.
// Coverings differ only in the last two, so seams are the same in all of them.

import graph { UnionFind }
import ./heights { Corner }
import ./mesh { Mesh, join_corners, slot }

// An entry of the base covering's height map, and the node that it moves with.
data Mark { corner: Corner, node: Size }

pub type Relief {
  marks: List<Mark>,
  // Each slot's mark.
  mark_numbers: List<Size>,
  // For each node, the nearest ring of the same piece that goes around its whole block.
  enclosing: List<Size?>,
}

pub Relief is Equal

pub fn Relief.new(whole: Mesh, divided: Mesh) -> Relief {
  grid = whole.grid
  base = base_heights(whole, divided)
  var joined = join_corners(grid, whole.faces, (face, side) => {
    whole.faces[face].across[side] is some(other)
      and base[slot(face, side)] == base[slot(other, grid.opposite(side))]
  })

  var marks = List<Mark>(), mark_numbers = List<Size>.filled(base.size, 0)
  for number, face in divided.faces {
    for corner in 0..grid.side_count {
      at = slot(number, corner)
      first = joined.find(at)
      mark_numbers[at] = if first == at { marks.size } else { mark_numbers[first] }
      if first != at { continue }
      point = grid.corner(face.cell, corner)
      marks.push(Mark { corner: Corner { point, height: base[at] }, node: face.corners[corner] })
    }
  }

  Relief { marks, mark_numbers, enclosing: enclosing_rings(whole, divided) }
}

// Returns every corner, with one for each part that meets at a pinch or a seam.
pub fn corners(mesh: Mesh, surface: [Int]) -> List<Corner> {
  match mesh.relief {
    none => List.filled_by(surface.size, node => node_corner(mesh, surface, node))
    some(relief) => relief.marks.map(mark => relief.corner(surface, mark))
  }
}

// Returns those that one face has, in the order of Grid.corners.
pub fn corners_of(mesh: Mesh, surface: [Int], face: Size) -> List<Corner> {
  count = mesh.grid.side_count
  match mesh.relief {
    none => mesh.faces[face].corners[..count].map(node => node_corner(mesh, surface, node))
    some(relief) => List.filled_by(count, corner => {
      relief.corner(surface, relief.marks[relief.mark_numbers[slot(face, corner)]])
    })
  }
}

fn node_corner(mesh: Mesh, surface: [Int], node: Size) -> Corner {
  Corner { point: mesh.points[node], height: surface[node] }
}

fn Relief.corner(self, surface: [Int], mark: Mark) -> Corner {
  var height = mark.corner.height, next: Size? = mark.node
  while next is some(node) {
    height += surface[node]
    next = @enclosing[node]
  }

  Corner { ..mark.corner, height }
}

// Returns each slot's height in the base covering, by passing heights on from face to face.
fn base_heights(whole: Mesh, divided: Mesh) -> List<Int> {
  grid = whole.grid
  is_used = spanning_sides(whole)
  var base = List.filled(is_used.size, 0)

  // Each entry is a face, the corner that it was reached by, and the height there.
  var waiting = List<(Size, Int, Int)>(), is_done = List.filled(whole.faces.size, false)
  for number, first in whole.pieces((_, _) => true) {
    if number != first { continue }
    start = grid.corners(whole.faces[first].cell).find_min_by(point => (point.y, point.x))
    waiting.push((first, start else panic("a cell has corners"), 0))
  }

  while waiting.pop() is some((face, start, start_height)) {
    is_done[face] = true
    var side = start, height = start_height
    for _ in 0..grid.side_count {
      base[slot(face, side)] = height
      if is_used[slot(face, side)]
          and whole.faces[face].across[side] is some(other)
          and not is_done[other] {
        waiting.push((other, grid.opposite(side), height))
      }

      height += divided.shift(face, side)
      side = grid.following(side)
    }
  }

  base
}

// Chooses just enough sides to join each piece, and returns whether each slot starts one. It joins
// cells along their rows first, and then the rows in reading order. So the two ways around a hole
// are left apart along the line that leads right from its last corner, and any seam runs there.
fn spanning_sides(whole: Mesh) -> List<Bool> {
  var joined = UnionFind.new(), is_used = List.filled(slot(whole.faces.size, 0), false)
  for rows_down in 0..=1 {
    for number, face in whole.faces {
      for side in 0..whole.grid.side_count {
        other = face.across[side] else continue
        if whole.faces[other].cell.y == face.cell.y + rows_down and joined.union(number, other) {
          is_used[slot(number, side)] = true
          is_used[slot(other, whole.grid.opposite(side))] = true
        }
      }
    }
  }

  is_used
}

// Nodes that share a corner move together. Each such group has the outer borders of some blocks,
// and at most one inner node, which is the ring whose gap they lie in.
fn enclosing_rings(whole: Mesh, divided: Mesh) -> List<Size?> {
  var joined = UnionFind.new(), seen = List<Size?>.filled(whole.points.size, none)
  var blocks = List<u32>.filled(divided.points.size, 0)
  for number, face in divided.faces {
    for corner, node in face.corners[..whole.grid.side_count] {
      blocks[node] = face.block
      if replace(edit seen[whole.faces[number].corners[corner]], node) is some(other) {
        _ = joined.union(node, other)
      }
    }
  }

  // A group goes by its least node, and the inner nodes come first.
  var by_block = List<Size?>.filled(divided.faces.size, none)
  for border in divided.links.size..divided.points.size {
    ring = joined.find(border)
    if divided.is_inner(ring) { by_block[blocks[border]] = ring }
  }

  blocks.map(block => by_block[block])
}
