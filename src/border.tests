import ../shapes
import ./grid { Cell }

test "the height rises along dark cells and falls along light ones" {
  expect heights(Mesh(:squares, shapes.drawn("##"))) == [0, 1, 0, -1, -2, -1]
  expect heights(Mesh(:squares, shapes.drawn("##\n##"))) == [none, 0, 1, 0, -1, -1, 0, 1, 0]
  expect heights(Mesh(:triangles, shapes.drawn("AV"))) == [0, -1, -1, -2]
}

test "a ring has a hole, even with an island in it" {
  ring = shapes.drawn("###\n#.#\n###")
  expect heights(Mesh(:squares, ring)) fails Hole { cell: Cell { x: 1, y: 1 }, .. }

  moat = shapes.drawn("#####\n#...#\n#.#.#\n#...#\n#####")
  expect heights(Mesh(:squares, moat)) fails Hole { cell: Cell { x: 1, y: 1 }, .. }

  triangles = shapes.drawn("..AVA\n.AV.VA\n.VAVAV")
  expect heights(Mesh(:triangles, triangles)) fails Hole { cell: Cell { x: 3, y: 1 }, .. }
}

test "a gap that opens to the outside at a corner isn't a hole" {
  expect heights(Mesh(:squares, shapes.drawn("##.\n#.#\n###"))) succeeds
  expect heights(Mesh(:triangles, shapes.drawn("..AVA\n.AV.VA\n.VAVA"))) succeeds
}
