import ../shapes
import ./border
import ./grid { Grid }

test "a mesh can be peeled exactly when it has no hole" {
  grid = each(Grid.all)
  box = shapes.rectangle(7, 4)
  var holes = 0
  for first in box {
    for second in box {
      mesh = Mesh(grid, box.filter(cell => cell != first and cell != second))
      is_solid = border.follow(mesh) is :solid(_)
      expect confirm(mesh) == is_solid
      holes += Int(not is_solid)
    }
  }

  expect holes > 0
}

test "the check accepts only a real peeling" {
  mesh = Mesh(:squares, shapes.rectangle(3, 3))
  var peeling = find(mesh)
  expect peeling.check(mesh)
  match each(0..5) {
    0 => peeling.turns = List<Size>.filled(9, 0)
    1 => peeling.turns.truncate(8)
    2 => peeling.stems.swap(0, 1)
    3 => peeling.stems[0].face = 9
    // This side of the middle cell leads to the first inner node, but from a later one.
    else => peeling.stems[0] = Side { face: 4, side: 3 }
  }

  expect not peeling.check(mesh)
}
