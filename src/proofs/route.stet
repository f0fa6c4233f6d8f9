part of route

// How far apart two lists of heights are, in total over their first count nodes.
pub spec fn gap(a: [Int], b: [Int], count: Int) -> Int {
  claim result >= 0 and (a != b or result == 0)

  if count <= 0 { return 0 }
  gap(a, b, count - 1) + gap_at(a, b, count - 1)
}

spec fn gap_at(a: [Int], b: [Int], node: Int) -> Int {
  if 0 <= node < min(a.size, b.size) { max(a[node] - b[node], b[node] - a[node]) } else { 0 }
}

// Each flip moves one height by the number of a cell's sides, so it takes at least this many.
pub spec fn fewest_flips(mesh: Mesh, start: [Int], goal: [Int]) -> Int {
  gap(start, goal, goal.size) / mesh.grid.side_count
}

pub proof fn one_gap_changes(
  mesh: Mesh,
  start: [Int],
  goal: [Int],
  node: Int,
  direction: Direction,
  count: Int,
) {
  spec next = heights.moved(mesh, start, node, direction)
  spec change = if node < count { gap_at(next, goal, node) - gap_at(start, goal, node) } else { 0 }
  claim gap(next, goal, count) == gap(start, goal, count) + change

  if count > 0 {
    one_gap_changes(mesh, start, goal, node, direction, count - 1)
  }
}

proof fn no_flip_gains_more(mesh: Mesh, start: [Int], flips: [Flip], goal: [Int], count: Int) {
  require 0 <= count <= flips.size
  claim fewest_flips(mesh, start, goal)
    <= count + fewest_flips(mesh, played(mesh, start, flips, count), goal)

  if count > 0 {
    no_flip_gains_more(mesh, start, flips, goal, count - 1)
    (flip, earlier) = (flips[count - 1], played(mesh, start, flips, count - 1))
    if flipping.node_at(mesh, flip.at) is some(node) {
      one_gap_changes(mesh, earlier, goal, node, flip.direction, goal.size)
    }
  }
}

pub proof fn one_more_flip(
  mesh: Mesh,
  start: [Int],
  flips: [Flip],
  end: [Int],
  node: Int,
  direction: Direction,
) {
  require heights.fit(mesh, end), leads_to(mesh, start, flips, end)
  require heights.may_flip(mesh, end, node, direction)

  spec longer = flips + [Flip { at: mesh.points[node], direction }]
  claim leads_to(mesh, start, longer, heights.nudged(mesh, end, node, direction))

  flipping.node_is_found(mesh, node)
  heights.flip_keeps_fit(mesh, end, node, direction)
}

// Whether each node is a whole number of flips from its goal, so that no flip can overshoot. Flips
// don't change that, so it holds all the way along a sequence that arrives.
pub spec fn are_in_step(mesh: Mesh, start: [Int], goal: [Int]) -> Bool {
  every node in 0..goal.size { gap_at(start, goal, node) % mesh.grid.side_count == 0 }
}

proof fn flip_gains_one(mesh: Mesh, start: [Int], goal: [Int], node: Int, direction: Direction) {
  require 0 <= node < min(start.size, goal.size)
  require if direction is :up { start[node] < goal[node] } else { start[node] > goal[node] }

  spec next = heights.moved(mesh, start, node, direction)
  claim if are_in_step(mesh, next, goal) {
    are_in_step(mesh, start, goal)
      and fewest_flips(mesh, next, goal) == fewest_flips(mesh, start, goal) - 1
  }

  one_gap_changes(mesh, start, goal, node, direction, goal.size)
}

// Each flip keeps the border, and moves one height by one step.
pub proof fn flips_go_step_by_step(mesh: Mesh, start: [Int], flips: [Flip], count: Int) {
  require 0 <= count <= flips.size

  spec end = played(mesh, start, flips, count)
  claim heights.share_border(mesh, end, start) and are_in_step(mesh, end, start)
  claim gap(end, start, start.size) <= count * mesh.grid.side_count

  if count > 0 { flips_go_step_by_step(mesh, start, flips, count - 1) }
}

// Whether each of the middle heights lies between the start's and the goal's.
pub spec fn is_on_the_way(start: [Int], middle: [Int], goal: [Int]) -> Bool {
  middle.size == start.size and goal.size == start.size and every node in 0..start.size {
    start[node] <= middle[node] <= goal[node] or goal[node] <= middle[node] <= start[node]
  }
}

pub proof fn goal_is_farther(start: [Int], middle: [Int], goal: [Int], count: Int) {
  require is_on_the_way(start, middle, goal), 0 <= count <= start.size
  claim gap(middle, start, count) <= gap(goal, start, count)
  claim if gap(middle, start, count) == gap(goal, start, count) {
    every node in 0..count { middle[node] == goal[node] }
  }

  if count > 0 { goal_is_farther(start, middle, goal, count - 1) }
}
