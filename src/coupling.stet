// Draws a uniformly random covering by Propp and Wilson's coupling from the past.
//
// Picture a shuffle that has been going on forever, so that its covering is uniform by now. The
// seed fixes the coins of each of its sweeps. Run the last few of those from the lowest covering
// and from the highest. If the two meet, so does every covering between them, and so that's where
// the endless shuffle is now. If they don't, start further back.
//
// Two shortcuts would each bias the result: tossing new coins for a sweep that was already run, and
// stopping at the moment when the runs meet.

import random
import ./extremes { Extremes }
import ./heights
import ./mesh { Mesh }
import ./mixing

// Where the two runs are at the present.
pub data Runs { low: List<Int>, high: List<Int> }

// Starts ever further back, until the runs meet or have started max_sweeps ago.
pub fn couple(mesh: Mesh, bounds: Extremes, seed: u64, max_sweeps: Size?) -> Runs {
  proved require bounds.fit(mesh)
  claim bounds.admit(mesh, result.low)

  var sweeps: Size = 0
  loop {
    low = run(mesh, bounds.lowest, seed, sweeps)
    high = run(mesh, bounds.highest, seed, sweeps)
    if low == high or sweeps == max_sweeps { return Runs { low, high } }
    sweeps = max(2 * sweeps, 1)
    if max_sweeps is some(limit) { sweeps = min(sweeps, limit) }
  }
}

// Returns what a covering becomes in the last sweeps before the present.
fn run(mesh: Mesh, start: [Int], seed: u64, sweeps: Size) -> List<Int> {
  proved require heights.fit(mesh, start)
  claim heights.fit(mesh, result) and heights.share_border(mesh, result, start)

  var surface = copy start
  for age in reverse 0..sweeps { mixing.sweep(mesh, edit surface, coins_at(mesh, seed, age)) }
  surface
}

// age is the number of sweeps that come after this one.
fn coins_at(mesh: Mesh, seed: u64, age: Int) -> List<u64> {
  var rng = random.stream(seed, age)
  mixing.toss(mesh, edit rng)
}
