part of forcing

// How far a node has moved in a direction.
pub spec fn progress(start: [Int], end: [Int], node: Int, direction: Direction) -> Int {
  rise = (end.get(node) else 0) - (start.get(node) else 0)
  if direction is :up { rise } else { -rise }
}

// Whether a node has moved at least as far as the target, in every covering.
spec fn is_prerequisite(
  mesh: Mesh,
  start: [Int],
  target: Int,
  direction: Direction,
  node: Int,
) -> Bool {
  0 <= node < start.size and every goal: List<Int> {
    if heights.fit(mesh, goal) {
      progress(start, goal, node, direction) >= progress(start, goal, target, direction)
    }
  }
}

// Whether some flips can be played, and only move the target's prerequisites, each of them once.
pub spec fn is_forced(
  mesh: Mesh,
  start: [Int],
  target: Int,
  direction: Direction,
  flips: [Flip],
  end: [Int],
) -> Bool {
  heights.fit(mesh, end)
    and heights.share_border(mesh, end, start)
    and route.leads_to(mesh, start, flips, end)
    and route.gap(end, start, start.size) == flips.size * mesh.grid.side_count
    and every node in 0..start.size {
      end[node] == start[node]
        or (progress(start, end, node, direction) == mesh.grid.side_count
          and is_prerequisite(mesh, start, target, direction, node))
    }
}

// The side between the two already rises by 1, and can't rise by more.
proof fn awaited_is_prerequisite(
  mesh: Mesh,
  start: [Int],
  target: Int,
  direction: Direction,
  node: Int,
  link: Link,
) {
  require heights.fit(mesh, start), 0 <= node < mesh.links.size, mesh.links[node].items().has(link)
  require is_prerequisite(mesh, start, target, direction, node)

  spec way = if direction is :up { before } else { after }
  spec other = Int(link.nodes[way])
  spec rise = (start.get(other) else 0) + link.offsets[way] - start[node]

  require if direction is :up { rise < 0 } else { rise > 0 }

  claim is_prerequisite(mesh, start, target, direction, other)
}

proof fn one_more_is_forced(
  mesh: Mesh,
  start: [Int],
  target: Int,
  direction: Direction,
  flips: [Flip],
  end: [Int],
  node: Int,
) {
  require is_forced(mesh, start, target, direction, flips, end)
  require is_prerequisite(mesh, start, target, direction, node), end[node] == start[node]
  require heights.may_flip(mesh, end, node, direction)

  spec longer = flips + [Flip { at: mesh.points[node], direction }]
  claim is_forced(mesh, start, target, direction, longer, heights.moved(mesh, end, node, direction))

  heights.flip_keeps_fit(mesh, end, node, direction)
  route.one_more_flip(mesh, start, flips, end, node, direction)
  route.one_gap_changes(mesh, end, start, node, direction, start.size)
}

proof fn flip_can_be_undone(mesh: Mesh, surface: [Int], node: Int, direction: Direction) {
  require heights.fit(mesh, surface), heights.may_flip(mesh, surface, node, direction)

  spec next = heights.moved(mesh, surface, node, direction)
  claim heights.may_flip(mesh, next, node, direction.reversed())

  heights.flip_keeps_fit(mesh, surface, node, direction)
}

// Any other flips that move the target that way are more, unless they end at the same covering.
pub proof fn forced_is_shortest(
  mesh: Mesh,
  start: [Int],
  target: Int,
  direction: Direction,
  found: Route,
  other: [Flip],
  goal: List<Int>,
) {
  require is_forced(mesh, start, target, direction, found.flips, found.end)
  require heights.fit(mesh, goal), route.leads_to(mesh, start, other, goal)
  require 0 <= target < start.size, progress(start, goal, target, direction) > 0
  claim found.flips.size < other.size or (found.flips.size == other.size and found.end == goal)

  route.flips_go_step_by_step(mesh, start, other, other.size)
  route.goal_is_farther(start, found.end, goal, start.size)
}
