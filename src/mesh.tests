import ../shapes
import ./helpers { divided }

test "the order of the cells and any repeats make no difference" {
  cells = shapes.rectangle(3, 2)
  mesh = Mesh(:squares, cells.reversed() + cells)
  expect mesh.faces.map(face => face.cell) == cells
  expect mesh.face_at(Cell { x: 0, y: 1 }) == 3 and mesh.face_at(Cell { x: 3, y: 0 }) is none
}

test "an inner node is linked to all the nodes around it" {
  (grid, cells, around) =
    each((Grid.squares, shapes.rectangle(2, 2), 4), (Grid.triangles, shapes.hexagon(1, 1, 1), 6))

  mesh = Mesh(grid, cells)
  expect mesh.links.size == 1 and mesh.points[0] == Point { x: around / 2 - 1, y: 1 }
  sources = Set.of(mesh.links[0].items().map(link => link.nodes[before]))
  targets = Set.of(mesh.links[0].items().map(link => link.nodes[after]))
  expect sources.size == around / 2 and targets.size == around / 2 and not sources.has_any(targets)
}

test "cells that meet only at a corner don't share a node or a piece" {
  mesh = Mesh(:squares, shapes.drawn("##.\n..#"))
  expect mesh.points.count(point => point == Point { x: 2, y: 1 }) == 2
  expect mesh.pieces((_, _) => true) == [0, 0, 2]
  expect mesh.pieces((_, _) => false) == [0, 1, 2]
}

test "each corner's node is at that corner" (grid: Grid, marks: [Bool; 20]) {
  mesh = Mesh(grid, shapes.rectangle(5, 4).filter(cell => not marks[cell.y * 5 + cell.x]))
  for face in mesh.faces {
    for corner, point in grid.corners(face.cell) {
      expect mesh.points[face.corners[corner]] == point
    }
  }
}

test "the check notices a mesh that was built wrongly" {
  var mesh = Mesh(:squares, shapes.rectangle(2, 2))
  expect mesh.check_sides() and mesh.check_links()
  var links = copy mesh.links[0].items()
  match each(0..9) {
    0 => mesh.faces[0].across[1] = none
    1 => mesh.faces[0].across[1] = 2
    2 => mesh.faces[3].cell = Cell { x: 5, y: 5 }
    3 => mesh.faces[1].corners[0] = 1
    4 => mesh.points[0] = Point { x: 1, y: -1 }
    5 => mesh.faces[0].shifts = [1, 0, 0, 0]
    6 => mesh.faces[1].shifts = [1, 0, -1, 0]
    7 => links[0].offsets[after] = 1
    else => links[1].nodes[before] = 1
  }

  mesh.links[0] = Links.new(links)
  expect not mesh.check_sides() or not mesh.check_links()
}

test "the check notices inner nodes that are out of order, or at the same point" {
  var mesh = Mesh(:squares, shapes.rectangle(3, 3))
  expect mesh.check_order()
  match each(0..3) {
    0 => mesh.points.swap(0, 1)
    1 => mesh.points.swap(1, 2)
    else => mesh.points[3] = mesh.points[2]
  }

  expect not mesh.check_order()
}

test "a hole's whole border is one inner node, at its first point" {
  mesh = divided("###\n#.#\n###")
  expect mesh.points == [Point { x: 1, y: 1 }, Point { x: 0, y: 0 }] and mesh.links.size == 1
  expect mesh.links[0].items().map(link => link.face) == [0, 2, 5, 7]
}

test "a corridor that can only be covered in one way is walled off from its rooms" {
  mesh = divided("###..##\n#.#####\n###")
  expect Set.of(mesh.faces.map(face => face.block)).size == 3
  expect mesh.pieces((face, side) => mesh.faces[face].across[side] is not none)
    == [0, 0, 0, 3, 3, 0, 0, 7, 7, 3, 3, 0, 0, 0]
  expect mesh.points[..mesh.links.size] == [Point { x: 1, y: 1 }, Point { x: 6, y: 1 }]
}

test "the check notices a wall that a tile could lie across" {
  var mesh = divided("##\n##")
  expect mesh.check_walls()
  block = each(u32(0), u32(1), u32(2))
  for edit face in mesh.faces {
    face.block = if face.cell.y == 0 { 1 } else { block }
    for edit across in face.across {
      if across is some(other) and other / 2 != face.cell.y { across = none }
    }
  }

  expect not mesh.check_walls()
}
