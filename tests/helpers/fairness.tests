// Statistical checks of samples and shuffles.
import tilings { Covering, Tile }

// Pearson's statistic for the counts, against equal shares for this many outcomes.
pub fn chi_squared(counts: Map<List<Tile>, Int>, outcomes: Int) -> F64 {
  share = F64(counts.values().sum()) / F64(outcomes)
  var total = F64(outcomes - counts.size) * share
  for _, count in counts { total += (F64(count) - share).powi(2) / share }
  total
}

// Of 400 fair tosses, the heads are over 60 from half in about one try in a billion. That leaves
// room to try every pair of rooms.
pub fn expect_fair_and_independent(coverings: [Covering]) {
  require coverings.size == 400

  draws = coverings.map(covering => covering.flips().map(flip => flip.direction is :up))
  for room in 0..draws[0].size {
    expect 140 <= draws.count(draw => draw[room]) <= 260
    for other in 0..room {
      expect 140 <= draws.count(draw => draw[room] == draw[other]) <= 260
    }
  }
}
