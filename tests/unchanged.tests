// A region without holes keeps its answers, so that a design can be made again from its seed. The
// digests were recorded before the package took regions with holes.
import codec
import random
import sha256
import shapes
import tilings { Cell, Grid, Region }
import ./model

fn answers(grid: Grid, cells: [Cell]) -> Text {
  region = Region(grid, cells) catch :no_covering(reason) { return "{reason}" }
  :uniform(sample) = region.sample(1) else panic("there was no limit")
  var shuffled = region.highest(), rng = random.new(2)
  shuffled.shuffle(edit rng, 9)
  """
    {region.lowest().tiles()} {region.frozen_areas()} {sample.height_map()} {sample.flips()}
    {shuffled.tiles()} {rng.next()} {shuffled.flips_to(sample)}
    """
}

fn digest(text: Str) -> Text { codec.hex(sha256.sha256(text)[..8]) }

test "a diamond and a hexagon get the answers that they always have" {
  expect digest(answers(:squares, shapes.aztec_diamond(8))) == "fd1468c2356f6b0d"
  expect digest(answers(:triangles, shapes.hexagon(5, 6, 7))) == "c64d1fc57e54839f"
}

test "ragged regions without holes get the answers and refusals that they always have" {
  var rng = random.new(1), all = ""
  for grid in Grid.all {
    for round in 0..400 {
      box = model.random_box(edit rng)
      gaps = rng.sample(box.filter(model.is_dark), round % 5)
        + rng.sample(box.filter(cell => not model.is_dark(cell)), round % 5)
      cells = box.filter(cell => not gaps.has(cell))
      if model.enclosed(grid, cells).is_empty() { all.add(answers(grid, cells)) }
    }
  }

  expect digest(all) == "c67e9d3340c7c762"
}
