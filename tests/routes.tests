import shapes
import tilings { Covering, DifferentRegions, Grid, Region, Tile }
import ./flips { explore }
import ./loops
import ./model

// Counts the flips to each covering by a breadth-first search.
pub fn distances_from(start: Covering) -> Map<List<Tile>, Int> {
  var distances = Map.of_pairs([(start.tiles(), 0)]), queue = Deque.of([(start, 0)])
  while queue.pop_front() is some((covering, distance)) {
    for flip in covering.flips() {
      var next = covering
      next.flip(flip)
      if distances.has(next.tiles()) { continue }
      distances[next.tiles()] = distance + 1
      queue.push_back((next, distance + 1))
    }
  }

  distances
}

fn check_routes(region: Region, pick: u16) {
  cells = region.cells()
  all = explore(region.lowest())
  start = all[Int(pick) % all.size]
  distances = distances_from(start)
  for goal in all {
    route = start.flips_to(goal)
    expect route.size == distances.get(goal.tiles()) and start.distance_to(goal) == route.size

    var covering = copy start
    for flip in route { covering.flip(flip) }
    expect covering == goal and model.covers(region.grid(), cells, covering.tiles())
  }
}

test "a flip sequence arrives, by a shortest way" (grid: Grid, seed: u64, pick: u16) {
  check_routes(Region(grid, loops.each_floor(grid, seed)), pick)
}

test "a flip sequence on a hexagon arrives, by a shortest way" (pick: u16) {
  check_routes(Region(:triangles, shapes.hexagon(2, 3, 2)), pick)
}

test "filling a hexagon takes a flip for each cube in its box" {
  cells = shapes.hexagon(4, 5, 6)
  region = Region(:triangles, cells)
  var covering = region.lowest()
  route = covering.flips_to(region.highest())
  expect route.size == 4 * 5 * 6
  for flip in route {
    covering.flip(flip)
    expect model.covers(:triangles, cells, covering.tiles())
  }
}

test "two coverings have to be of the same cells on the same grid" {
  cells = shapes.rectangle(2, 2)
  start = Region(:squares, cells).lowest()
  expect start.flips_to(Region(:squares, cells.reversed()).highest()).size == 1

  other = each(Region(:triangles, cells), Region(:squares, shapes.drawn(".##\n.##"))).lowest()
  expect start.flips_to(other) fails DifferentRegions {}
  expect start.distance_to(other) fails DifferentRegions {}
  expect "{DifferentRegions {}}" == "the coverings are of different regions"
}
