// Compares laying a tile with a search through all of a region's coverings.
import random
import shapes
import tilings { BadTiles, Cell, Covering, Grid, ImpossibleTile, Region, Tile }
import ./helpers/floors { less, square }
import ./helpers/model
import ./helpers/moves { distances_from }

// A covering that the model found, and how many flips away it is.
data Choice { tiles: Set<Tile>, distance: Int }

fn is_nowhere_higher(covering: Covering, other: Covering) -> Bool {
  (low, high) = (covering.height_map(), other.height_map())
  List.filled_by(low.size, i => low[i].height <= high[i].height).all(is_lower => is_lower)
}

// Lays a tile on two neighbors in the region. choices has all the coverings that join them.
fn check_laid(region: Region, start: Covering, tile: Tile, choices: [Choice]) {
  var covering = copy start
  fewest = choices.map(choice => choice.distance).min() else {
    expect covering.lay(tile) fails ImpossibleTile { tile }
    expect covering == start
    return
  }

  flips = covering.lay(tile)
  nearest = choices.filter(choice => choice.distance == fewest).map(choice => choice.tiles)
  expect flips.size == fewest and nearest.has(Set.of(covering.tiles()))
  for tiles in nearest {
    expect is_nowhere_higher(region.covering(tiles.keys()), covering)
  }

  var played = copy start, again = copy start
  for flip in flips { played.flip(flip) }
  expect played == covering
  expect again.lay(Tile { dark: tile.light, light: tile.dark }) == flips and again == covering
}

fn check_every_tile(grid: Grid, cells: [Cell], pick: u16) {
  (region, all) = (Region(grid, cells), model.coverings(grid, cells))
  start = region.covering(all[Int(pick) % all.size].keys())
  distances = distances_from(start)
  choices = all.map(tiles => {
    listed = tiles.keys().sorted_by(tile => (tile.dark.y, tile.dark.x))
    Choice { tiles, distance: distances.get(listed) else panic("flips reach every covering") }
  })

  for dark in cells.filter(model.is_dark) {
    for light in model.neighbors(grid, dark).filter(cell => cells.has(cell)) {
      tile = Tile { dark, light }
      check_laid(region, start, tile, choices.filter(choice => choice.tiles.has(tile)))
    }
  }
}

test "a tile leads to the highest of the nearest coverings that have it" (
  grid: Grid,
  seed: u64,
  pick: u16,
) {
  check_every_tile(grid, floors.each_floor(grid, seed), pick)
}

test "so does a tile on a hexagon, or around a pillar" {
  (grid, cells) = each(
    (Grid.triangles, shapes.hexagon(3, 3, 3)),
    (Grid.squares, less(square(0, 0, 6), square(2, 2, 2))),
  )

  check_every_tile(grid, cells, each(u16(0), 333, 777))
}

fn fault(region: Region, tile: Tile) -> BadTiles {
  _ = region.covering([tile]) catch reason { return reason }
  panic("a bad tile is no covering")
}

test "a bad tile is refused as it is in a covering of one's own design" (grid: Grid, seed: u64) {
  cells = floors.each_floor(grid, seed)
  region = Region(grid, cells)
  var covering = region.lowest(), rng = random.new(seed)
  for dark in model.surroundings(cells) {
    light = model.moved(dark, rng.between(-2, 2), rng.between(-1, 1))
    if cells.has(dark) and cells.has(light) and model.neighbors(grid, dark).has(light) { continue }
    tile = Tile { dark, light }
    reason = fault(region, tile)
    expect covering.lay(tile) fails BadTiles(reason)
    expect covering == region.lowest()
  }
}
