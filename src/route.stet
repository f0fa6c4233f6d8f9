// Finds a shortest sequence of flips from one covering to another.
//
// Until the two are the same, some node can flip toward its goal: the lowest of those that are too
// low, or the highest of those that are too high. No node ever flips away from its goal, so no
// sequence is shorter.

part proofs/route

import ./flipping { Flip }
import ./heights { Direction }
import ./mesh { Mesh, after, before }

// Returns the length of a shortest sequence.
pub fn distance(mesh: Mesh, start: [Int], goal: [Int]) -> Size {
  proved require start.size == goal.size
  claim result == fewest_flips(mesh, start, goal)

  var total = 0
  for node, height in start { total += (goal[node] - height).abs() }

  total / mesh.grid.side_count
}

// The heights after the first count flips.
pub spec fn played(mesh: Mesh, start: [Int], flips: [Flip], count: Int) -> [Int] {
  flip = flips.get(count - 1) else return start
  flipping.flipped(mesh, played(mesh, start, flips, count - 1), flip)
}

// Whether each flip is possible when its turn comes, and the last one leaves the goal.
pub spec fn leads_to(mesh: Mesh, start: [Int], flips: [Flip], goal: [Int]) -> Bool {
  played(mesh, start, flips, flips.size) == goal and every turn, flip in flips {
    flipping.is_possible(mesh, played(mesh, start, flips, turn), flip)
  }
}

pub fn find(mesh: Mesh, start: [Int], goal: [Int]) -> List<Flip> {
  proved require heights.fit(mesh, start)
  claim leads_to(mesh, start, result, goal)
  claim result.size == fewest_flips(mesh, start, goal)
  claim every other: List<Flip> {
    if leads_to(mesh, start, other, goal) { result.size <= other.size }
  } by {
    no_flip_gains_more(mesh, start, other, goal, other.size)
  }

  var current = copy start, found = List<Flip>()

  // These are the nodes that may be able to flip. A queue makes the change spread like a wave.
  var queue = Deque.of(List<Size>.filled_by(mesh.links.size, node => node))
  var is_queued = List.filled(mesh.links.size, true)
  while queue.pop_front() is some(node) {
    invariant heights.fit(mesh, current) and leads_to(mesh, start, found, current)
    invariant if are_in_step(mesh, current, goal) {
      found.size + fewest_flips(mesh, current, goal) == fewest_flips(mesh, start, goal)
    }

    is_queued[node] = false
    if current[node] == goal[node] { continue }
    direction: Direction = if current[node] < goal[node] { :up } else { :down }
    spec earlier = current
    if not heights.try_flip(mesh, edit current, node, direction) { continue }
    proof one_more_flip(mesh, start, found, earlier, node, direction)
    proof flip_gains_one(mesh, earlier, goal, node, direction)
    found.push(Flip { at: mesh.points[node], direction })

    // The node can't go further until its neighbors have flipped, and they will queue it again.
    for way in [after, before] {
      for link in mesh.links[node].items() {
        other: Size = link.nodes[way]
        if mesh.is_inner(other) and not replace(edit is_queued[other], true) {
          queue.push_back(other)
        }
      }
    }
  }

  if current != goal { panic("flips lead from any covering to any other") }
  found
}
