test "a picture's spaces and dots are gaps, and any other character is a cell" {
  expect drawn(".#\r\n\né █") == [Cell { x: 1, y: 0 }, Cell { x: 0, y: 2 }, Cell { x: 2, y: 2 }]
  expect drawn("").is_empty()
}

// Returns the cells of some columns, in each of the first rows.
fn columns(places: [Int], height: Size) -> List<Cell> {
  List.filled_by(height, y => places.map(x => Cell { x, y })).flat_map(row => row)
}

test "a tab or a wide space is a gap of one column" {
  blank = each("\t", "\u{a0}", "\u{3000}")
  expect drawn("{blank}####\n{blank}####") == columns([1, 2, 3, 4], 2)
  expect drawn("####{blank}\n####{blank}") == columns([0, 1, 2, 3], 2)
  expect drawn("##{blank}##") == columns([0, 1, 3, 4], 1)
}

test "a middle dot is a cell" { expect drawn("#·.#") == columns([0, 1, 3], 1) }

test "a byte order mark is dropped only at the very start" {
  expect drawn("\u{feff}##") == columns([0, 1], 1)
  expect drawn("#\u{feff}#") == columns([0, 1, 2], 1)
}

test "a carriage return is a gap, unless it ends a row with a line feed" {
  expect drawn("#\r#\r\n#") == [Cell { x: 0, y: 0 }, Cell { x: 2, y: 0 }, Cell { x: 0, y: 1 }]
}

// White_Space, from Unicode's PropList.txt.
fn is_white_space(code: Int) -> Bool {
  code is 0x9..=0xd | 0x20 | 0x85 | 0xa0 | 0x1680 | 0x2000..=0x200a
    or code is 0x2028 | 0x2029 | 0x202f | 0x205f | 0x3000
}

test "every character but a line feed is one column, and only white space or a dot is a gap" {
  (gap, cell) = (columns([0, 2], 1), columns([0, 1, 2], 1))
  for code in 0..=0x10ffff {
    mark = Char.of(u32(code)) else continue
    if mark == '\n' { continue }
    expect drawn("#{mark}#") == if is_white_space(code) or mark == '.' { gap } else { cell }
  }
}

test "the shapes look as they should" {
  expect rectangle(3, 2) == drawn("###\n###")
  expect aztec_diamond(2) == drawn(".##.\n####\n####\n.##.")
  expect hexagon(1, 1, 1) == drawn("AVA\nVAV")
  expect hexagon(2, 1, 2) == drawn("..AVAVA\n.AVAVAV\n.VAVAV")
}

test "a hexagon has as many triangles of each color as it has room for lozenges" {
  (a, b, c) = (each(0..4), each(0..4), each(0..4))
  cells = hexagon(a, b, c)
  expect cells.count(cell => cell.is_dark()) == a * b + b * c + c * a
  expect cells.size == 2 * (a * b + b * c + c * a)
}
