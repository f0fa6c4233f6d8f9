// A region's border, whose heights are the same in every covering because no tile crosses it.

import ./holes { Hole }
import ./mesh { Mesh }

// One side of the border, going around with the region on the right.
data Step { to: Size, rise: Int }

// A solid region's border has a height for each of its nodes, and none for the inner ones. Around a
// hole, the heights aren't known in advance.
pub type Border = solid(List<Int?>) | holed(Hole)

// Each piece starts from 0 at its first point in reading order. The heights are only of use if each
// piece has as many dark cells as light ones, since otherwise they don't come back to 0.
pub fn follow(mesh: Mesh) -> Border {
  steps = steps_by_node(mesh)
  var known = List<Int?>.filled(mesh.points.size, none)
  for number, first in mesh.pieces((_, _) => true) {
    if number != first { continue }

    // Nothing in a piece is above or to the left of its first face, so this is its outer border.
    var node = first_border_node(mesh, first), height = 0
    while known[node] is none {
      known[node] = height
      step = steps[node] else panic("the border has no ends")
      node = step.to
      height += step.rise
    }
  }

  if find_hole(mesh, known) is some(hole) { :holed(hole) } else { :solid(known) }
}

fn steps_by_node(mesh: Mesh) -> List<Step?> {
  var steps = List<Step?>.filled(mesh.points.size, none)
  for number, face in mesh.faces {
    for side in 0..mesh.grid.side_count {
      if face.across[side] is not none { continue }
      (from, to) = mesh.ends(number, side)
      if face.cell.is_dark() {
        steps[from] = Step { to, rise: 1 }
      } else {
        steps[to] = Step { to: from, rise: -1 }
      }
    }
  }

  steps
}

fn first_border_node(mesh: Mesh, face: Size) -> Size {
  corners = mesh.faces[face].corners[..mesh.grid.side_count]
  corners.filter(node => not mesh.is_inner(node)).min() else panic("a first face is on the border")
}

// Any border that's left after going around the outside of each piece is the border of a hole.
fn find_hole(mesh: Mesh, known: [Int?]) -> Hole? {
  for number, face in mesh.faces {
    for side in 0..mesh.grid.side_count {
      if face.across[side] is none and known[face.corners[side]] is none {
        return holes.beyond(mesh, number, side)
      }
    }
  }

  none
}
