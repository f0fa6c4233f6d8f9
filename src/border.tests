import ../shapes
import ./grid { Cell }

test "the height rises along dark cells and falls along light ones" {
  expect follow(Mesh(:squares, shapes.drawn("##"))) == :solid([0, 1, 0, -1, -2, -1])
  expect follow(Mesh(:squares, shapes.drawn("##\n##"))) == :solid([none, 0, 1, 0, -1, -1, 0, 1, 0])
  expect follow(Mesh(:triangles, shapes.drawn("AV"))) == :solid([0, -1, -1, -2])
}

test "a ring has a hole, even with an island in it" {
  ring = shapes.drawn("###\n#.#\n###")
  expect follow(Mesh(:squares, ring)) is :holed(Hole { cell: Cell { x: 1, y: 1 }, .. })

  moat = shapes.drawn("#####\n#...#\n#.#.#\n#...#\n#####")
  expect follow(Mesh(:squares, moat)) is :holed(Hole { cell: Cell { x: 1, y: 1 }, .. })

  triangles = shapes.drawn("..AVA\n.AV.VA\n.VAVAV")
  expect follow(Mesh(:triangles, triangles)) is :holed(Hole { cell: Cell { x: 3, y: 1 }, .. })
}

test "a gap that opens to the outside at a corner isn't a hole" {
  expect follow(Mesh(:squares, shapes.drawn("##.\n#.#\n###"))) is :solid(_)
  expect follow(Mesh(:triangles, shapes.drawn("..AVA\n.AV.VA\n.VAVA"))) is :solid(_)
}
