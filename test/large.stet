// Runs the package on large regions, and checks the answers against known formulas.
import random
import shapes
import tilings { Cell, Flip, Region, Tile }
import ./helpers { uniform_sample, verify }

fn cover_a_million_squares() {
  order = 707
  region = Region(:squares, shapes.aztec_diamond(order))
  var covering = region.lowest(), rng = random.new(1)
  flips = order * (order + 1) * (2 * order + 1) / 6
  verify("a diamond's height in flips", covering.distance_to(region.highest()) == flips)
  verify("nothing is frozen in a diamond", region.frozen_areas().is_empty())

  covering.shuffle(edit rng, 100)
  verify(
    "a shuffled diamond is rebuilt from its tiles",
    region.covering(covering.tiles()) == covering,
  )
  verify("its corners", covering.height_map().size == 2 * order * order + 6 * order + 1)
}

// Its bounding box has 10^10 cells.
fn cover_a_long_staircase() {
  steps = 100_000
  region = Region(:squares, List.filled_by(2 * steps, i => Cell { x: (i + 1) / 2, y: i / 2 }))
  verify("a staircase is one frozen area", region.frozen_areas().map(area => area.size) == [steps])
}

fn cover_many_rooms() {
  rooms = 100_000
  region = Region(:squares, shapes.rectangle(3 * rooms, 2).filter(cell => cell.x % 3 != 2))
  verify("each separate room has a flip", region.lowest().flips().size == rooms)
}

// Its hole has 10^10 cells.
fn turn_a_long_wall() {
  length = 100_000
  var cells = List<Cell>()
  for along in 0..=length {
    for edge in [0, length] {
      cells.extend([Cell { x: along, y: edge }, Cell { x: edge, y: along }])
    }
  }

  region = Region(:squares, cells)
  var covering = region.lowest()
  [flip] = covering.flips() else panic("wrong: a wall has one flip")
  verify("a wall's ring lifts every tile", covering.lifted_by(flip).size == 2 * length)
  covering.flip(flip)
  verify("a wall has two coverings", covering == region.highest())
}

// Returns a hall of 300 by 300 that has a hundred pillars. pillar draws each, given its number.
fn hall(pillar: fn(Int) -> Text) -> List<Cell> {
  var gaps = Set<Cell>()
  for number in 0..100 {
    (left, top) = (30 * (number / 10) + 14, 30 * (number % 10) + 14)
    gaps.extend(shapes.drawn(pillar(number))
      .map(cell => Cell { x: left + cell.x, y: top + cell.y }))
  }

  shapes.rectangle(300, 300).filter(cell => not gaps.has(cell))
}

const left_pillars: List<Text> = ["#", "##", "##\n.#", "##\n##", "###\n.#"]
const right_pillars: List<Text> = [".#", "##", "##\n#", "##\n##", ".###\n..#"]

// The pillars on the left take more dark cells, and those on the right more light ones, so the
// difference has to be carried across the hall.
fn cover_a_hall_with_pillars() {
  cells = hall(number => {
    (if number < 50 { left_pillars } else { right_pillars })[number % 5]
  })

  start = Clock.monotonic()
  region = Region(:squares, cells)
  verify("a hall with pillars is covered in time", Clock.monotonic() - start < 10s)

  var covering = region.lowest()
  for flip in covering.flips_to(region.highest()) { covering.flip(flip) }
  verify("flips lead across it", region.covering(covering.tiles()) == region.highest())
}

// Its colors are even, but two cells in its top left corner have only one neighbor between them.
fn refuse_a_hall_with_pillars() {
  gaps = shapes.drawn("...#..#.#.#\n#.#")
  cells = hall(_ => "##").filter(cell => not gaps.has(cell))
  start = Clock.monotonic()
  _ = Region(:squares, cells) catch :no_covering(_) {
    verify("a hall with pillars is refused in time", Clock.monotonic() - start < 10s)
    return
  }

  verify("the hall is refused", false)
}

// The first hall has a dark cell to spare, but its passage leaves from a light one.
fn refuse_two_halls() {
  cells = shapes.rectangle(604, 301).filter(cell => not 301 <= cell.x <= 302 or cell.y == 1)
  _ = Region(:squares, cells) catch :no_covering(reason) {
    verify("a hall is a bottleneck", reason.cells.size == reason.neighbors.size + 1)
    return
  }

  verify("the halls are refused", false)
}

fn fill_a_hexagon() {
  region = Region(:triangles, shapes.hexagon(100, 100, 100))
  var covering = region.lowest()
  route = covering.flips_to(region.highest())
  for flip in route { covering.flip(flip) }
  verify("a million flips fill a hexagon", route.size == 1_000_000 and covering == region.highest())
}

// By the arctic circle theorem, a large diamond's top corner is all but surely laid in rows.
fn sample_a_diamond() {
  tiles = uniform_sample(Region(:squares, shapes.aztec_diamond(40)), 1).tiles()
  top = tiles.filter(tile => tile.dark.y < 6)
  verify("the top of a diamond is brickwork", top.all(tile => tile.dark.y == tile.light.y))
  verify(
    "about half of its tiles stand upright",
    700 < tiles.count(tile => tile.dark.x == tile.light.x) < 940,
  )
}

fn sample_around_pillars() {
  cells = shapes.rectangle(40, 30)
    .filter(cell => cell.x is not 10 | 11 | 28 | 29 or cell.y is not 8 | 9 | 20 | 21)
  start = Clock.monotonic()
  is_uniform = Region(:squares, cells).sample(1) is :uniform(_)
  verify("four pillars are sampled around in time", is_uniform and Clock.monotonic() - start < 10s)
}

fn lay_a_thousand_tiles() {
  region = Region(:squares, shapes.rectangle(300, 300))
  var covering = region.lowest(), rng = random.new(1)
  covering.shuffle(edit rng, 100)
  var played = copy covering, flips = List<Flip>(), is_each_there = true
  start = Clock.monotonic()
  for _ in 0..1000 {
    (right, down) = if rng.below(2) == 0 { (1, 0) } else { (0, 1) }
    cell = Cell { x: rng.below(300 - right), y: rng.below(300 - down) }
    tile = Tile(cell, Cell { x: cell.x + right, y: cell.y + down })
    flips.append(covering.lay(tile))
    if covering.tile_at(cell) != tile { is_each_there = false }
  }

  verify("a thousand tiles are laid in time", is_each_there and Clock.monotonic() - start < 10s)
  for flip in flips { played.flip(flip) }
  verify("their flips play back", played == covering)
}

// The row's last cube can only be added after all of the others, one by one.
fn lay_a_tile_at_the_end_of_a_row() {
  cubes = 250_000
  region = Region(:triangles, shapes.hexagon(1, 1, cubes))
  highest = region.highest()
  [last] = highest.flips() else panic("wrong: a full row has one flip")
  var covering = region.lowest()
  flips = covering.lay(highest.lifted_by(last)[0])
  verify("one tile can fill a row of cubes", flips.size == cubes and covering == highest)
}

fn main() {
  cover_a_million_squares()
  cover_a_long_staircase()
  cover_many_rooms()
  turn_a_long_wall()
  cover_a_hall_with_pillars()
  refuse_a_hall_with_pillars()
  refuse_two_halls()
  fill_a_hexagon()
  sample_a_diamond()
  sample_around_pillars()
  lay_a_thousand_tiles()
  lay_a_tile_at_the_end_of_a_row()
}
