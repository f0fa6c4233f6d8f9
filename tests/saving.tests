// Saves the package's values as a program that imports it would.
import bytes { Bytes }
import codec
import json { Json }
import shapes
import tilings { Cell, Corner, Flip, Grid, Point, Region, Tile }

data Design is Json, Bytes {
  grid: Grid,
  cells: List<Cell>,
  tiles: List<Tile>,
  flips: List<Flip>,
  corners: List<Corner>,
}

// This is written as a Cell is, but has no bounds.
data Unbounded is Json, Bytes { x: Int, y: Int }

test "a saved design reads back, and its covering is rebuilt" {
  covering = Region(:squares, shapes.rectangle(2, 2)).lowest()
  design = Design {
    grid: covering.grid(),
    cells: covering.cells(),
    tiles: covering.tiles(),
    flips: covering.flips(),
    corners: covering.height_map(),
  }

  from_json = json.try_decode<Design>(json.encode(design))
  from_bytes = bytes.try_decode<Design>(bytes.encode(design))
  saved = each(from_json, from_bytes) else panic("it wasn't read")
  expect saved == design

  region = Region(saved.grid, saved.cells)
  var rebuilt = region.covering(saved.tiles)
  expect rebuilt.tiles() == covering.tiles()
  rebuilt.flip(saved.flips[0])
  expect rebuilt == region.highest()
}

test "JSON has the fields' own names" {
  covering = Region(:squares, shapes.rectangle(2, 2)).lowest()
  expect json.encode(covering.tiles())
    == `[{"dark":{"x":0,"y":0},"light":{"x":1,"y":0}},{"dark":{"x":1,"y":1},"light":{"x":0,"y":1}}]`
  expect json.encode(covering.flips()) == `[{"at":{"x":1,"y":1},"direction":"up"}]`
  expect json.encode(covering.grid()) == `"squares"`
  expect json.encode(covering.height_map()[1]) == `{"point":{"x":1,"y":0},"height":1}`
}

test "JSON names the grid of triangles, and a flip down" {
  covering = Region(:triangles, shapes.hexagon(1, 1, 1)).highest()
  expect json.encode(covering.grid()) == `"triangles"`
  expect json.encode(covering.flips()) == `[{"at":{"x":2,"y":1},"direction":"down"}]`
}

test "JSON with an unknown name or a missing field is refused" {
  expect json.decode<Grid>(`"hexagons"`) fails json.Error { .. }
  expect json.decode<Flip>(`{"at":{"x":2,"y":1},"direction":"left"}`) fails json.Error { .. }
  expect json.decode<Cell>(`{"x":1}`) fails json.Error { .. }
}

test "values are written as the bytes that they always have been" {
  tile = Tile(Cell { x: 0, y: 300 }, Cell { x: -1, y: 300 })
  expect codec.hex(bytes.encode(tile)) == "8232b7b2fc828badf8b200192c01828badf8b220192c01"

  point = Point { x: 2, y: -1 }
  expect codec.hex(bytes.encode(Flip { at: point, direction: :down }))
    == "820718ad42c0ac84828badf8b20220"
  expect codec.hex(bytes.encode(Corner { point, height: -4 })) == "82ff6e3f7423828badf8b20220"
  expect codec.hex(bytes.encode(Grid.triangles)) == "c0e7ab"
}

test "a cell is read only if its coordinates are in range" {
  far = Cell { x: 4611686018427387903, y: -4611686018427387903 }
  expect json.try_decode<Cell>(json.encode(far)) == far
  expect bytes.try_decode<Cell>(bytes.encode(far)) == far
  expect bytes.encode(far) == bytes.encode(Unbounded { x: far.x, y: far.y })
  expect json.decode<Cell>(`{"x":4611686018427387904,"y":0}`) fails json.Error { path: "x", .. }

  beyond = each(1 << 62, -(1 << 62), Int.max_value(), Int.min_value())
  outside = each(Unbounded { x: beyond, y: 0 }, Unbounded { x: 0, y: beyond })
  expect json.try_decode<Cell>(json.encode(outside)) is none
  expect bytes.try_decode<Cell>(bytes.encode(outside)) is none
}

test "cells and points print as pairs" {
  (cell, point) = (Cell { x: 1, y: -2 }, Point { x: -3, y: 4 })
  expect "{cell} {point}" == "(1, -2) (-3, 4)"
}
