import shapes
import tilings { Cell, Grid, Region, Tile }
import ./model { Sketch }

fn check_verdict(grid: Grid, cells: [Cell]) {
  holes = model.enclosed(grid, cells)
  region = Region(grid, cells) catch refusal {
    match refusal {
      :has_hole(cell) => expect holes.has(cell)
      :no_covering => expect holes.is_empty() and model.coverings(grid, cells).is_empty()
    }

    return
  }

  expect holes.is_empty() and region.cells() == cells and region.grid() == grid
  expect model.covers(grid, cells, region.lowest().tiles())
  expect model.covers(grid, cells, region.highest().tiles())
}

test "every region in a small box is covered, unless it can't be or has a hole" {
  grid = each(Grid.all)
  for bits in 0..1 << 12 { check_verdict(grid, model.subset(4, 3, bits)) }
}

test "a larger region is covered, unless it can't be or has a hole" (sketch: Sketch) {
  check_verdict(sketch.grid, sketch.cells())
}

test "the empty region has one covering, with no tiles" {
  region = Region(each(Grid.all), [])
  expect region.lowest().tiles().is_empty() and region.highest().tiles().is_empty()
}

test "a region may be anywhere, and its pieces any distance apart" {
  far = (1 << 62) - 1
  left = Tile(Cell { x: -far, y: -far }, Cell { x: 1 - far, y: -far })
  right = Tile(Cell { x: far, y: far }, Cell { x: far - 1, y: far })
  covering = Region(each(Grid.all), [right.dark, left.dark, left.light, right.light]).lowest()
  expect covering.tiles() == [left, right]
  expect covering.tile_at(right.light) == right and covering.tile_at(Cell { x: 0, y: 0 }) is none
}

test "a ring is refused for its hole, though it could be covered" {
  expect Region(:squares, shapes.drawn("###\n#.#\n###")) fails :has_hole(Cell { x: 1, y: 1 })
}
