import shapes
import tilings { Cell, Grid, Region, Tile }
import ./helpers/floors
import ./helpers/model

fn are_joined(grid: Grid, a: Tile, b: Tile) -> Bool {
  model.neighbors(grid, a.dark).has(b.light) or model.neighbors(grid, a.light).has(b.dark)
}

test "the frozen tiles are those that every covering has" (grid: Grid, seed: u64) {
  cells = floors.each_floor(grid, seed)
  all = model.coverings(grid, cells)
  common = all[0].keys().filter(tile => all.all(covering => covering.has(tile)))
  frozen = Region(grid, cells).frozen_tiles()
  expect frozen == common.sorted_by(tile => (tile.dark.y, tile.dark.x))
}

test "a tile that's in the lowest and the highest covering needn't be frozen" {
  region = Region(:squares, shapes.rectangle(4, 3))
  expect Set.of(region.lowest().tiles()).has_any(Set.of(region.highest().tiles()))
  expect region.frozen_tiles().is_empty() and region.frozen_areas().is_empty()
}

test "corridors on either side of a room are two frozen areas" {
  region = Region(:squares, shapes.drawn("########\n....##.."))
  tiles = [0, 2, 6].map(x => Tile(Cell { x, y: 0 }, Cell { x: x + 1, y: 0 }))
  expect region.frozen_areas() == [[tiles[0], tiles[1]], [tiles[2]]]
}

test "frozen tiles that share a side are in the same area" (grid: Grid, seed: u64) {
  region = Region(grid, floors.each_floor(grid, seed))
  areas = region.frozen_areas()
  expect areas.sum(area => area.size) == region.frozen_tiles().size
  for area in areas {
    var grown: List<Tile> = [area[0]]
    while region.frozen_tiles().first_where(tile => {
      not grown.has(tile) and grown.any(other => are_joined(grid, tile, other))
    }) is some(tile) {
      grown.push(tile)
    }

    expect Set.of(area) == Set.of(grown)
  }
}
