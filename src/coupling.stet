// Draws a uniformly random covering by Propp and Wilson's coupling from the past.
//
// Picture a shuffle that has been going on forever, so that its covering is uniform by now. The
// seed fixes the coins of each of its sweeps. Run the last few of those from the lowest covering
// and from the highest. If the two meet, so does every covering between them, and so that's where
// the endless shuffle is now. If they don't, start further back.
//
// Two shortcuts would each bias the result: tossing new coins for a sweep that was already run, and
// stopping at the moment when the runs meet.

import random
import ./extremes { Extremes }
import ./heights
import ./mesh { Mesh }
import ./mixing

// Where the two runs are at the present, and how many sweeps ago they started.
pub data Runs { low: List<Int>, high: List<Int>, sweeps: Size }

// Starts ever further back, until the runs meet or have started max_sweeps ago.
pub fn couple(mesh: Mesh, bounds: Extremes, seed: u64, max_sweeps: Size?) -> Runs {
  proved require bounds.fit(mesh)
  claim bounds.admit(mesh, result.low)
  claim result.low == outcome(mesh, bounds.lowest, seed, result.sweeps)
  claim result.high == outcome(mesh, bounds.highest, seed, result.sweeps)
  claim result.low == result.high or result.sweeps == max_sweeps
  claim if max_sweeps is some(limit) { result.sweeps <= limit }

  var sweeps: Size = 0
  loop {
    low = run(mesh, bounds.lowest, seed, sweeps)
    high = run(mesh, bounds.highest, seed, sweeps)
    if low == high or sweeps == max_sweeps { return Runs { low, high, sweeps } }
    sweeps = max(2 * sweeps, 1)
    if max_sweeps is some(limit) { sweeps = min(sweeps, limit) }
  }
}

// Returns what a covering becomes in the last sweeps before the present.
fn run(mesh: Mesh, start: [Int], seed: u64, sweeps: Size) -> List<Int> {
  proved require heights.fit(mesh, start)
  claim heights.fit(mesh, result) and heights.share_border(mesh, result, start)
  claim result == outcome(mesh, start, seed, sweeps)

  var surface = copy start
  for age in reverse 0..sweeps {
    // The sweeps that are left lead to the same place as all of them would.
    invariant outcome(mesh, surface, seed, age) == outcome(mesh, start, seed, sweeps)

    mixing.sweep(mesh, edit surface, coins_at(mesh, seed, age))
  }

  surface
}

// age is the number of sweeps that come after this one.
fn coins_at(mesh: Mesh, seed: u64, age: Int) -> List<u64> {
  claim result == coins_of(mesh, seed, age)

  var rng = random.stream(seed, age)
  mixing.toss(mesh, edit rng)
}

// Each sweep reads a stream of its own from the start, and reads the same one in every run.
spec fn coins_of(mesh: Mesh, seed: u64, age: Int) -> [u64] {
  mixing.tossed(mesh, random.stream(seed, age))
}

// Where heights that are started this many sweeps ago are at the present.
pub spec fn outcome(mesh: Mesh, start: [Int], seed: u64, sweeps: Size) -> [Int] {
  decreases sweeps

  if sweeps == 0 { return start }
  coins = coins_of(mesh, seed, sweeps - 1)
  outcome(mesh, mixing.swept(mesh, start, coins, mesh.links.size), seed, sweeps - 1)
}

proof fn runs_keep_order(mesh: Mesh, low: [Int], high: [Int], seed: u64, sweeps: Size) {
  require heights.fit(mesh, low), heights.fit(mesh, high), heights.is_below(low, high)
  claim heights.is_below(outcome(mesh, low, seed, sweeps), outcome(mesh, high, seed, sweeps))
  decreases sweeps

  if sweeps > 0 {
    (coins, count) = (coins_of(mesh, seed, sweeps - 1), mesh.links.size)
    mixing.sweep_keeps_order(mesh, low, high, coins, count)
    lower = mixing.swept(mesh, low, coins, count)
    higher = mixing.swept(mesh, high, coins, count)
    runs_keep_order(mesh, lower, higher, seed, sweeps - 1)
  }
}

// If the runs from the two extremes meet, so does one from any other covering.
pub proof fn all_runs_meet(
  mesh: Mesh,
  bounds: Extremes,
  start: List<Int>,
  seed: u64,
  sweeps: Size,
) {
  require bounds.fit(mesh), bounds.admit(mesh, start)
  require heights.is_below(bounds.lowest, start), heights.is_below(start, bounds.highest)
  require outcome(mesh, bounds.lowest, seed, sweeps) == outcome(mesh, bounds.highest, seed, sweeps)
  claim outcome(mesh, start, seed, sweeps) == outcome(mesh, bounds.lowest, seed, sweeps)

  runs_keep_order(mesh, bounds.lowest, start, seed, sweeps)
  runs_keep_order(mesh, start, bounds.highest, seed, sweeps)
}
