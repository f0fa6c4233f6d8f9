import ../shapes
import ./border

test "the check accepts only the real extremes" {
  mesh = Mesh(:squares, shapes.rectangle(2, 2))
  Extremes { lowest, highest } = find(mesh, border.heights(mesh))
  expect Extremes { lowest, highest }.check(mesh)
  expect not Extremes { lowest: highest, highest }.check(mesh)
  expect not Extremes { lowest, highest: lowest }.check(mesh)
  expect not Extremes { lowest, highest: highest.map(height => height + 4) }.check(mesh)
}
