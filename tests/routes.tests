import shapes
import tilings { DifferentRegions, Grid, Region }
import ./helpers/floors
import ./helpers/model
import ./helpers/moves { distances_from, explore }

fn check_routes(region: Region, pick: u16) {
  cells = region.cells()
  all = explore(region.lowest())
  start = all[Int(pick) % all.size]
  distances = distances_from(start)
  for goal in all {
    route = start.flips_to(goal)
    expect route.size == distances.get(goal.tiles()) and start.distance_to(goal) == route.size

    var covering = copy start
    for flip in route { covering.flip(flip) }
    expect covering == goal and model.covers(region.grid(), cells, covering.tiles())
  }
}

test "a flip sequence arrives, by a shortest way" (grid: Grid, seed: u64, pick: u16) {
  check_routes(Region(grid, floors.each_floor(grid, seed)), pick)
}

test "a flip sequence on a hexagon arrives, by a shortest way" (pick: u16) {
  check_routes(Region(:triangles, shapes.hexagon(2, 3, 2)), pick)
}

test "filling a hexagon takes a flip for each cube in its box" {
  cells = shapes.hexagon(4, 5, 6)
  region = Region(:triangles, cells)
  var covering = region.lowest()
  route = covering.flips_to(region.highest())
  expect route.size == 4 * 5 * 6
  for flip in route {
    covering.flip(flip)
    expect model.covers(:triangles, cells, covering.tiles())
  }
}

test "two coverings have to be of the same cells on the same grid" {
  cells = shapes.rectangle(2, 2)
  start = Region(:squares, cells).lowest()
  expect start.flips_to(Region(:squares, cells.reversed()).highest()).size == 1

  other = each(Region(:triangles, cells), Region(:squares, shapes.drawn(".##\n.##"))).lowest()
  expect start.flips_to(other) fails DifferentRegions {}
  expect start.distance_to(other) fails DifferentRegions {}
  expect "{DifferentRegions {}}" == "the coverings are of different regions"
}
