// Names flips, and searches through the coverings that they lead to.
import tilings { Covering, Flip, Point, Tile }

pub fn up(x: Int, y: Int) -> Flip { Flip { at: Point { x, y }, direction: :up } }

pub fn down(x: Int, y: Int) -> Flip { up(x, y).reversed() }

// Returns every covering that flips lead to, nearest first.
pub fn explore(start: Covering) -> List<Covering> { search(start).map(each => each.covering) }

// Returns the fewest flips that lead to each covering, by its tiles.
pub fn distances_from(start: Covering) -> Map<List<Tile>, Int> {
  Map.of(search(start), each => (each.covering.tiles(), each.distance))
}

data Reached { covering: Covering, distance: Int }

// This is a breadth-first search.
fn search(start: Covering) -> List<Reached> {
  var found: List<Reached> = [Reached { covering: start, distance: 0 }]
  var seen = Set.of([start.tiles()]), done = 0
  while done < found.size {
    Reached { covering, distance } = copy found[done]
    for flip in covering.flips() {
      var next = covering
      next.flip(flip)
      if seen.add(next.tiles()) {
        found.push(Reached { covering: next, distance: distance + 1 })
      }
    }

    done += 1
  }

  found
}
