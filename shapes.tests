test "a picture's spaces and dots are gaps, and any other character is a cell" {
  expect drawn(".#\r\n\né █") == [Cell { x: 1, y: 0 }, Cell { x: 0, y: 2 }, Cell { x: 2, y: 2 }]
  expect drawn("").is_empty()
}

test "the shapes look as they should" {
  expect rectangle(3, 2) == drawn("###\n###")
  expect aztec_diamond(2) == drawn(".##.\n####\n####\n.##.")
  expect hexagon(1, 1, 1) == drawn("AVA\nVAV")
  expect hexagon(2, 1, 2) == drawn("..AVAVA\n.AVAVAV\n.VAVAV")
}

test "a hexagon has as many triangles of each color as it has room for lozenges" {
  (a, b, c) = (each(0..4), each(0..4), each(0..4))
  cells = hexagon(a, b, c)
  expect cells.count(cell => cell.is_dark()) == a * b + b * c + c * a
  expect cells.size == 2 * (a * b + b * c + c * a)
}
