import ../shapes
import ./extremes
import ./helpers { divided, solid_extremes }

fn lowest_heights(picture: Str) -> List<Corner> {
  mesh = divided(picture)
  corners(mesh, extremes.from_base(mesh).lowest)
}

test "without holes, a relief gives the heights that Thurston's method does" {
  picture = each("####\n####\n####", "##..##\n######", "###\n#.#\n.##\n.#.", ".##.##")
  whole = Mesh(:squares, shapes.drawn(picture))
  lowest = solid_extremes(whole).lowest
  corners = lowest_heights(picture)
  expect corners.size == lowest.size
  for node, height in lowest {
    expect corners.has(Corner { point: whole.points[node], height })
  }
}

test "a seam leads right from the last corner of a missing cell" {
  corners = lowest_heights("###\n#.#\n###").sorted_by(each => (each.point.y, each.point.x))
  rows = corners.chunks_by(each => each.point.y).map(row => row.map(each => each.height))
  expect rows == [[0, 1, 0, 1], [-1, -2, -1, 2], [0, -3, 0, -4, 1, -3], [-1, -2, -1, -2]]
}
