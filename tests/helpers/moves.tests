// Names flips, and searches through the coverings that they lead to.
import tilings { Covering, Flip, Point, Tile }

pub fn up(x: Int, y: Int) -> Flip { Flip { at: Point { x, y }, direction: :up } }

pub fn down(x: Int, y: Int) -> Flip { up(x, y).reversed() }

// Returns every covering that flips lead to.
pub fn explore(start: Covering) -> List<Covering> {
  var found: List<Covering> = [start], seen = Set.of([start.tiles()]), done = 0
  while done < found.size {
    for flip in found[done].flips() {
      var next = found[done]
      next.flip(flip)
      if seen.add(next.tiles()) { found.push(next) }
    }

    done += 1
  }

  found
}

// Counts the flips to each covering by a breadth-first search.
pub fn distances_from(start: Covering) -> Map<List<Tile>, Int> {
  var distances = Map.of_pairs([(start.tiles(), 0)]), queue = Deque.of([(start, 0)])
  while queue.pop_front() is some((covering, distance)) {
    for flip in covering.flips() {
      var next = covering
      next.flip(flip)
      if distances.has(next.tiles()) { continue }
      distances[next.tiles()] = distance + 1
      queue.push_back((next, distance + 1))
    }
  }

  distances
}
