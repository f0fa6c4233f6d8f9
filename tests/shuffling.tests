import random
import shapes
import tilings { Covering, Flip, Grid, Region, Tile }
import ./helpers/fairness { chi_squared, expect_fair_and_independent }
import ./helpers/floors { rooms }
import ./helpers/model

test "every cell is covered once after every sweep" (grid: Grid, seed: u64) {
  cells = floors.each_floor(grid, seed)
  var covering = Region(grid, cells).lowest(), rng = random.new(seed)
  for _ in 0..20 {
    covering.shuffle(edit rng, 1)
    expect model.covers(grid, cells, covering.tiles())
  }
}

// Shuffles a floor one flip at a time. Each inner point or ring in turn reads the next random bit,
// and each sweep starts on a new number.
fn shuffled_by_hand(region: Region, seed: u64, sweeps: Size) -> Covering {
  var covering = region.lowest(), rng = random.new(seed), bits: u64 = 0
  inner = Set.of(covering.flips_to(region.highest()).map(flip => flip.at)).keys()
  points = inner.sorted_by(point => (point.y, point.x))
  for _ in 0..sweeps {
    for i, at in points {
      bits = if i % 64 == 0 { rng.next() } else { bits / 2 }
      covering.flip(Flip { at, direction: if bits % 2 == 1 { :up } else { :down } }) catch _ {}
    }
  }

  covering
}

test "the same random numbers give the same shuffle, however it's split up" (seed: u64) {
  region = Region(:triangles, shapes.hexagon(6, 6, 6))
  var whole = region.lowest(), split = region.lowest()
  var first = random.new(seed), second = random.new(seed)
  whole.shuffle(edit first, 30)
  for sweeps in [10, 0, 20] { split.shuffle(edit second, sweeps) }
  expect whole == split and whole == shuffled_by_hand(region, seed, 30)
}

test "a sweep tries each ring in its turn, with a coin of its own" (seed: u64) {
  pillars = shapes.drawn("\n\n..#.....##\n........##\n\n\n\n\n\n..#")
  region = Region(:squares, shapes.rectangle(12, 12).filter(cell => not pillars.has(cell)))
  var covering = region.lowest(), rng = random.new(seed)
  covering.shuffle(edit rng, 100)
  expect covering == shuffled_by_hand(region, seed, 100)
}

// About three seeds in a million do this.
test "a shuffle may wander off, and come back to where it started" {
  region = Region(:triangles, shapes.hexagon(6, 6, 6))
  var covering = region.lowest(), rng = random.new(5_272_973)
  covering.shuffle(edit rng, 20)
  expect covering.distance_to(region.lowest()) == 14
  covering.shuffle(edit rng, 10)
  expect covering == region.lowest()
}

test "a long shuffle visits all the coverings about equally" {
  var covering = Region(:squares, shapes.rectangle(4, 4)).highest(), rng = random.new(1)
  var counts = Map<List<Tile>, Int>()
  for _ in 0..3600 {
    covering.shuffle(edit rng, 30)
    counts.increment(covering.tiles())
  }

  // With 36 outcomes, a fair draw passes 67 once in a thousand tries.
  expect counts.size == 36 and chi_squared(counts, 36) < 67.0
}

test "a sweep tosses a separate coin for each of far more than 64 rooms" {
  var covering = rooms(150).lowest(), rng = random.new(1), seen = List<Covering>()
  for _ in 0..400 {
    covering.shuffle(edit rng, 1)
    seen.push(covering)
  }

  expect_fair_and_independent(seen)
}
