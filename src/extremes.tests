import ../shapes
import ./helpers { divided, solid_extremes }

test "the check accepts only the real extremes" {
  mesh = Mesh(:squares, shapes.rectangle(2, 2))
  Extremes { lowest, highest } = solid_extremes(mesh)
  expect Extremes { lowest, highest }.check(mesh)
  expect not Extremes { lowest: highest, highest }.check(mesh)
  expect not Extremes { lowest, highest: lowest }.check(mesh)
  expect not Extremes { lowest, highest: highest.map(height => height + 4) }.check(mesh)
}

test "a hole rises by one flip in a thin frame, and by two in a thick one" {
  (picture, rise) =
    each(("###\n#.#\n###", 4), ("######\n######\n##..##\n##..##\n######\n######", 8))
  mesh = divided(picture)
  Extremes { lowest, highest } = from_base(mesh)
  ring = mesh.links.find_where(links => links is :many(_)) else panic("there is a ring")
  expect highest[ring] - lowest[ring] == rise
  expect not Extremes { lowest: highest, highest }.check(mesh)
  expect not Extremes { lowest, highest: lowest }.check(mesh)
}
