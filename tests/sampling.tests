import random
import shapes
import tilings { Covering, Grid, Region, Tile }
import ../test/helpers { uniform_sample }
import ./helpers/fairness { chi_squared, expect_fair_and_independent }
import ./helpers/floors { frame, less, rooms, square }
import ./helpers/model
import ./helpers/moves { explore }

// Shuffles a covering with the numbers that a seed gives to the last sweeps before the present.
fn replayed(start: Covering, seed: u64, sweeps: Size) -> Covering {
  var covering = copy start
  for age in reverse 0..sweeps {
    var rng = random.stream(seed, age)
    covering.shuffle(edit rng, 1)
  }

  covering
}

test "a sample is labeled uniform exactly when every covering leads to it" (
  grid: Grid,
  seed: u64,
  limit: u8,
) {
  region = Region(grid, floors.each_floor(grid, seed))
  sweeps = Int(limit) % 40
  ends = explore(region.lowest()).map(start => replayed(start, seed, sweeps))
  match region.sample(seed, sweeps) {
    :uniform(covering) => expect ends.all(end => end == covering)
    :unmet(covering) => {
      expect ends.any(end => end != covering)
      expect covering == replayed(region.lowest(), seed, sweeps)
      expect model.covers(grid, region.cells(), covering.tiles())
    }
  }
}

test "a limit never changes which covering is labeled uniform" (seed: u64) {
  region = Region(:triangles, shapes.hexagon(2, 3, 2))
  expected = uniform_sample(region, seed)
  expect region.sample(seed, 1) is :unmet(_) and region.sample(seed, 10_000) == :uniform(expected)
  for limit in 0..40 {
    if region.sample(seed, limit) is :uniform(covering) { expect covering == expected }
  }
}

test "a region with one covering needs no sweeps" {
  region = Region(each(Grid.all), each(shapes.rectangle(0, 0), shapes.rectangle(6, 1)))
  expect region.sample(7, 0) == :uniform(region.lowest())
}

// A fair draw passes each bound once in a thousand tries.
test "all coverings are drawn equally often" {
  (grid, cells, outcomes, bound) = each(
    (Grid.squares, shapes.rectangle(3, 2), 3, 13.8),
    (Grid.squares, shapes.rectangle(4, 4), 36, 66.6),
    (Grid.squares, shapes.drawn("###..\n###..\n...##\n...##"), 6, 20.5),
    (Grid.triangles, shapes.hexagon(2, 2, 2), 20, 43.8),
    (Grid.squares, shapes.drawn("###\n#.#\n###"), 2, 10.8),
    (Grid.squares, frame(0, 0, 10) + frame(3, 3, 4) + square(1, 4, 1) + square(2, 4, 1), 4, 16.3),
  )

  region = Region(grid, cells)
  var counts = Map<List<Tile>, Int>()
  for seed in 0..4000 { counts.increment(uniform_sample(region, u64(seed)).tiles()) }
  expect counts.size == outcomes and chi_squared(counts, outcomes) < bound
}

test "all 1,444 coverings around a pillar are drawn equally often" {
  region = Region(:squares, less(square(0, 0, 6), square(2, 2, 2)))
  var counts = Map<List<Tile>, Int>()
  for seed in 0..30_000 { counts.increment(uniform_sample(region, u64(seed)).tiles()) }
  expect counts.size == 1444 and chi_squared(counts, 1444) < 1615.0
}

test "a large region's sample is where hundreds of sweeps lead" (seed: u64) {
  region = Region(:squares, shapes.aztec_diamond(10))
  covering = uniform_sample(region, seed)
  var sweeps = 1
  while region.sample(seed, sweeps) is :unmet(_) { sweeps *= 2 }
  expect sweeps > 64
  expect replayed(region.lowest(), seed, sweeps) == covering
  expect replayed(region.highest(), seed, sweeps) == covering
}

test "far more than 64 rooms are each sampled fairly, and no two go together" {
  region = rooms(150)
  expect_fair_and_independent(List.filled_by(400, seed => uniform_sample(region, u64(seed))))
}
