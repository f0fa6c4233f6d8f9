import ../shapes

test "the check accepts only a covering's heights" {
  mesh = Mesh(:squares, shapes.rectangle(2, 2))
  border: List<Int> = [0, 1, 0, -1, -1, 0, 1, 0]
  for middle in -8..8 {
    expect check_fit(mesh, [middle] + border) == (middle is -2 | 2)
  }

  expect not check_fit(mesh, border)

  // Here a tile sticks out over the border.
  expect not check_fit(Mesh(:squares, shapes.rectangle(1, 1)), [0, 1, 3, 2])
}
