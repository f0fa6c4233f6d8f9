// The order in which a covering's nodes have to flip up.
//
// Of the two ends of a side, one can't go up until the other has. A ranking puts that other one
// first. If there is one, no nodes are waiting for each other in a circle, where they could only
// move all at once. That's what makes single flips enough, and the proofs rely on it.

import ./edges
import ./heights
import ./mesh { Mesh }

pub spec fn is_possible(mesh: Mesh, surface: [Int]) -> Bool {
  any ranks: List<Int> { is_valid(mesh, surface, ranks) }
}

pub spec fn is_valid(mesh: Mesh, surface: [Int], ranks: [Int]) -> Bool {
  ranks.size == mesh.points.size and every face in 0..mesh.faces.size {
    every side in 0..mesh.grid.side_count { is_valid_side(mesh, surface, ranks, face, side) }
  }
}

pub spec fn is_valid_side(mesh: Mesh, surface: [Int], ranks: [Int], face: Int, side: Int) -> Bool {
  (from, to) = mesh.ends(face, side)
  start = ranks.get(from) else return false
  end = ranks.get(to) else return false
  from == to
    or if heights.is_crossed(mesh, surface, face, side) { end < start } else { start < end }
}

// Looks for a ranking, and returns whether it found one that passes the check.
pub fn confirm(mesh: Mesh, surface: List<Int>) -> Bool {
  claim if result { is_possible(mesh, surface) }

  // Where there are no shifts, the lower end of a side is the one that goes first.
  if not mesh.is_divided() { return check(mesh, surface, surface) }
  find(mesh, surface) is some(ranks) and check(mesh, surface, ranks)
}

fn check(mesh: Mesh, surface: [Int], ranks: List<Int>) -> Bool {
  claim if result { is_valid(mesh, surface, ranks) }

  for face in 0..mesh.faces.size {
    for side in 0..mesh.grid.side_count {
      (first, second) = in_turn(mesh, surface, face, side)
      if ranks[first] >= ranks[second] and first != second { return false }
    }
  }

  ranks.size == mesh.points.size
}

fn find(mesh: Mesh, surface: [Int]) -> List<Int>? {
  waits = edges.of_dark_sides(mesh, (face, side) => {
    (first, second) = in_turn(mesh, surface, face, side)
    if first == second { none } else { (second, first) }
  })

  order = edges.to_graph(surface.size, waits).reverse_toposort() catch _ { return none }
  var ranks = List.filled(surface.size, 0)
  for rank, node in order { ranks[node] = rank }
  ranks
}

// Returns a side's ends, in the order that they could flip up.
fn in_turn(mesh: Mesh, surface: [Int], face: Int, side: Int) -> (Size, Size) {
  (from, to) = mesh.ends(face, side)
  if surface[to] + mesh.shift(face, side) < surface[from] { (to, from) } else { (from, to) }
}
