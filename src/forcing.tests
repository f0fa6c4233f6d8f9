import ../shapes
import ./extremes { Extremes }
import ./helpers { divided, solid_extremes }
import ./route

fn check_forcing(mesh: Mesh, start: [Int], far_end: [Int], direction: Direction) {
  for node, at in mesh.points {
    found = force(mesh, start, node, direction)
    expect (found is none) == (start[node] == far_end[node])
    Route { flips, end } = found else continue
    expect flips.last() == Flip { at, direction } and flips.size == route.distance(mesh, start, end)

    var played = copy start
    for flip in flips { expect flipping.try_flip(mesh, edit played, flip) }
    expect played == end
  }
}

fn check_both_ways(mesh: Mesh, bounds: Extremes) {
  check_forcing(mesh, bounds.lowest, bounds.highest, :up)
  check_forcing(mesh, bounds.highest, bounds.lowest, :down)
  check_forcing(mesh, bounds.lowest, bounds.lowest, :down)
  check_forcing(mesh, bounds.highest, bounds.highest, :up)
}

test "a node can be forced toward an extreme unless it's already there" {
  mesh = each(Mesh(:squares, shapes.rectangle(6, 5)), Mesh(:triangles, shapes.hexagon(2, 3, 4)))
  check_both_ways(mesh, solid_extremes(mesh))
}

test "a ring is forced, and waited for, like any other node" {
  mesh = divided(each("###\n#.#\n###", "######\n######\n##..##\n##..##\n######\n######"))
  check_both_ways(mesh, extremes.from_base(mesh))
}

test "a cube in a row needs only the cubes before it" {
  mesh = Mesh(:triangles, shapes.hexagon(1, 1, 5))
  lowest = solid_extremes(mesh).lowest
  lengths =
    List.filled_by(mesh.links.size, node => force(mesh, lowest, node, :up)?.flips.size else 0)
  expect lengths.sorted() == [1, 2, 3, 4, 5]
}
