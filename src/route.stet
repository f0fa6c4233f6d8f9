// Finds a shortest sequence of flips from one covering to another.
//
// Until the two are the same, some node can flip toward its goal: the lowest of those that are too
// low, or the highest of those that are too high. No node ever flips away from its goal, so no
// sequence is shorter.

import ./heights { Direction }
import ./mesh { Mesh }

// Returns the length of a shortest sequence.
pub fn distance(mesh: Mesh, start: [Int], goal: [Int]) -> Size {
  var total = 0
  for node, height in start { total += (goal[node] - height).abs() }
  total / mesh.grid.side_count
}

// Calls visit with each flip of the sequence, in order.
pub fn walk(mesh: Mesh, start: [Int], goal: [Int], visit: fn(Size, Direction)) {
  proved require heights.fit(mesh, start)

  var current = copy start

  // These are the nodes that may be able to flip. A queue makes the change spread like a wave.
  var queue = Deque.of(List<Size>.filled_by(mesh.links.size, node => node))
  var is_queued = List.filled(mesh.links.size, true)
  while queue.pop_front() is some(node) {
    is_queued[node] = false
    if current[node] == goal[node] { continue }
    direction: Direction = if current[node] < goal[node] { :up } else { :down }
    if not heights.try_flip(mesh, edit current, node, direction) { continue }
    visit(node, direction)

    // The node can't go further until its neighbors have flipped, and they will queue it again.
    for others in mesh.links[node] {
      for other in others {
        if mesh.is_inner(other) and not replace(edit is_queued[other], true) {
          queue.push_back(other)
        }
      }
    }
  }

  if current != goal { panic("flips lead from any covering to any other") }
}
