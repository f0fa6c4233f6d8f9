// Answers that were recorded from earlier versions. They mustn't change, since people make a design
// again from its seed.
import codec
import random
import sha256
import shapes
import tilings { Cell, Grid, Point, Region }
import ../test/helpers { uniform_sample }
import ./helpers/floors { less, square }
import ./helpers/model
import ./helpers/moves { down, up }

fn answers(grid: Grid, cells: [Cell]) -> Text {
  region = Region(grid, cells) catch :no_covering(reason) { return "{reason}" }
  sample = uniform_sample(region, 1)
  var shuffled = region.highest(), rng = random.new(2)
  shuffled.shuffle(edit rng, 9)
  """
    {region.lowest().tiles()} {region.frozen_areas()} {sample.height_map()} {sample.flips()}
    {shuffled.tiles()} {rng.next()} {shuffled.flips_to(sample)}
    """
}

fn digest(text: Str) -> Text { codec.hex(sha256.sha256(text)[..8]) }

test "a diamond and a hexagon get the answers that they always have" {
  expect digest(answers(:squares, shapes.aztec_diamond(8))) == "fd1468c2356f6b0d"
  expect digest(answers(:triangles, shapes.hexagon(5, 6, 7))) == "c64d1fc57e54839f"
}

test "ragged regions without holes get the answers and refusals that they always have" {
  var rng = random.new(1), all = ""
  for grid in Grid.all {
    for round in 0..400 {
      box = model.random_box(edit rng)
      gaps = rng.sample(box.filter(model.is_dark), round % 5)
        + rng.sample(box.filter(cell => not model.is_dark(cell)), round % 5)
      cells = box.filter(cell => not gaps.has(cell))
      if model.enclosed(grid, cells).is_empty() { all.add(answers(grid, cells)) }
    }
  }

  expect digest(all) == "c67e9d3340c7c762"
}

fn room_with_a_pillar() -> Region { Region(:squares, less(square(0, 0, 6), square(2, 2, 2))) }

test "a room with a pillar gets the sample that it always has" {
  region = room_with_a_pillar()
  sample = uniform_sample(region, 1)
  expect region.lowest().distance_to(sample) == 7
  expect sample.flips() == [
    down(1, 1),
    up(2, 1),
    down(3, 1),
    up(5, 1),
    down(5, 2),
    up(1, 3),
    up(5, 4),
    down(1, 5),
    up(3, 5),
  ]
  expect region.sample(1, 0) == :unmet(region.lowest())
}

test "a room with a pillar gets the shuffle that it always has" {
  region = room_with_a_pillar()
  var shuffled = region.highest(), rng = random.new(1)
  shuffled.shuffle(edit rng, 10)
  expect region.lowest().distance_to(shuffled) == 4
  expect shuffled.flips()
    == [up(3, 1), up(5, 1), up(1, 2), down(5, 2), up(5, 3), up(1, 4), up(3, 5), down(5, 5)]
}

test "a hexagon that lacks its middle gets the sample that it always has" {
  center = Point { x: 6, y: 3 }
  cells = shapes.hexagon(3, 3, 3).filter(cell => not Grid.triangles.corners(cell).has(center))
  region = Region(:triangles, cells)
  sample = uniform_sample(region, 1)
  expect region.lowest().distance_to(sample) == 4
  expect sample.flips() == [
    up(6, 1),
    down(8, 1),
    up(3, 2),
    up(9, 2),
    down(2, 3),
    up(3, 4),
    up(9, 4),
    up(6, 5),
    down(8, 5),
  ]
}

test "the first example in README.md gets the tiles that it shows" {
  floor = uniform_sample(Region(:squares, shapes.drawn("######\n#..###\n######")), 1)
  expect floor.tiles().map(tile => "a tile on {tile.dark} and {tile.light}").join("\n") == """
    a tile on (0, 0) and (0, 1)
    a tile on (2, 0) and (1, 0)
    a tile on (4, 0) and (5, 0)
    a tile on (3, 1) and (3, 0)
    a tile on (5, 1) and (5, 2)
    a tile on (0, 2) and (1, 2)
    a tile on (2, 2) and (3, 2)
    a tile on (4, 2) and (4, 1)
    """
}
