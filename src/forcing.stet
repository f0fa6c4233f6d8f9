// Makes one node flip, by first making the flips that it's waiting for.
//
// A node can't flip until its neighbors that are behind it have, and they wait for theirs in turn.
// So every route that moves the node has all of these flips. No nodes wait for each other in a
// circle, as ranking.stet explains, so one flip at each is enough.

part proofs/forcing

import ./flipping { Flip }
import ./heights { Direction }
import ./mesh { Link, Mesh, after, before }
import ./route

// Some flips, in an order in which they can be played, and the heights that they leave.
pub data Route { flips: List<Flip>, end: List<Int> }

// Returns the shortest route that ends by flipping the target. There is none if the target waits
// for the border, which never moves.
pub fn force(mesh: Mesh, start: [Int], target: Size, direction: Direction) -> Route? {
  proved require heights.fit(mesh, start), target < start.size
  claim if result is some(found) {
    is_forced(mesh, start, target, direction, found.flips, found.end)
      and heights.may_flip(mesh, found.end, target, direction.reversed())
  }

  claim every goal: List<Int> {
    if result is none and heights.fit(mesh, goal) and heights.share_border(mesh, goal, start) {
      progress(start, goal, target, direction) <= 0
    }
  }

  var current = copy start, flips = List<Flip>()
  var waiting: List<Size> = [target]
  while current[target] == start[target] {
    invariant is_forced(mesh, start, target, direction, flips, current)
    invariant every node in waiting { is_prerequisite(mesh, start, target, direction, node) }

    // The target's flip is the last one, so nothing has happened to stop it from being undone.
    invariant current[target] == start[target]
      or heights.may_flip(mesh, current, target, direction.reversed())

    node = waiting.pop() else panic("the target is waiting until it has flipped")
    if not mesh.is_inner(node) { return none }
    if current[node] != start[node] { continue }
    spec earlier = current
    if heights.try_flip(mesh, edit current, node, direction) {
      proof one_more_is_forced(mesh, start, target, direction, flips, earlier, node)
      proof flip_can_be_undone(mesh, earlier, node, direction)
      flips.push(Flip { at: mesh.points[node], direction })
      continue
    }

    // By the node's next turn, all that it waits for will have flipped. So even a long ring only
    // has its links searched once.
    waiting.push(node)
    for link in mesh.links[node].items() {
      other = awaited(start, node, link, direction) else continue
      proof awaited_is_prerequisite(mesh, start, target, direction, node, link)
      waiting.push(other)
    }
  }

  Route { flips, end: current }
}

// Returns the neighbor on a link that has to flip before the node can, if there is one.
fn awaited(surface: [Int], node: Size, link: Link, direction: Direction) -> Size? {
  match direction {
    :up if link.height(surface, before) < surface[node] => link.nodes[before]
    :down if link.height(surface, after) > surface[node] => link.nodes[after]
    else => none
  }
}
