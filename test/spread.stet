// Samples regions that have far too many coverings to list, and compares the samples with what's
// known exactly about a uniform one. A fair sampler misses each bound once in some 15,000 tries.
import shapes
import tilings { Covering, Region }
import ./helpers { uniform_sample, verify }

const sample_count = 2000

fn samples(region: Region) -> List<Covering> {
  List.filled_by(sample_count, seed => uniform_sample(region, u64(seed)))
}

// Allows four standard errors. The variance's own error is that of a nearly normal distribution.
fn verify_spread(what: Str, values: [Int], mean: F64, variance: F64) {
  var total = 0.0, squares = 0.0
  for value in values {
    total += F64(value)
    squares += (F64(value) - mean).powi(2)
  }

  count = F64(values.size)
  report = "{what}: mean {total / count} for {mean}, variance {squares / count} for {variance}"
  is_right = (total / count - mean).abs() <= 4.0 * (variance / count).sqrt()
    and (squares / count - variance).abs() <= 4.0 * variance * (2.0 / count).sqrt()

  verify(report, is_right)
}

// By Elkies, Kuperberg, Larsen and Propp, a uniform covering amounts to order - k fair coins for
// each k below the order. Each head stands two dominoes upright, and adds 2k + 1 flips. This
// diamond has 181 inner points.
fn sample_a_diamond() {
  order = 10
  region = Region(:squares, shapes.aztec_diamond(order))
  coverings = samples(region)
  coins = List.filled_by(order, k => List.filled(order - k, 2 * k + 1)).flat_map(group => group)

  upright = coverings.map(each => each.tiles().count(tile => tile.dark.x == tile.light.x))
  verify_spread("a diamond's upright dominoes", upright, F64(coins.size), F64(coins.size))

  flips = coverings.map(each => region.lowest().distance_to(each))
  variance = F64(coins.sum(worth => worth * worth)) / 4.0
  verify_spread("a diamond's flips", flips, F64(coins.sum()) / 2.0, variance)
}

// A covering is a pile of cubes in a box, and MacMahon's formula counts the piles of each volume.
// This hexagon has 168 inner points.
fn sample_a_hexagon() {
  (a, b, c) = (7, 8, 9)
  region = Region(:triangles, shapes.hexagon(a, b, c))
  cubes = samples(region).map(each => region.lowest().distance_to(each))
  box = F64(a * b * c)
  verify_spread("a hexagon's cubes", cubes, box / 2.0, box * F64(a + b + c) / 12.0)
}

fn main() {
  sample_a_diamond()
  sample_a_hexagon()
}
