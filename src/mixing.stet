// Mixes a covering by random flips.
//
// A sweep tosses a coin for each inner node in turn, and flips the node the way that the coin says
// if it can. That leaves a uniformly random covering uniform. And if two coverings are swept with
// the same coins, the lower one never passes the higher.

import random { Rng }
import ./heights { Direction }
import ./mesh { Mesh }

// Returns the coins for one sweep, 64 to a number.
pub fn toss(mesh: Mesh, edit rng: Rng) -> List<u64> {
  List.filled_by(mesh.links.size.ceil_div(64), _ => rng.next())
}

fn coin(coins: [u64], node: Size) -> Direction {
  if ((coins[node / 64] >> (node % 64)) & 1) == 1 { :up } else { :down }
}

pub fn sweep(mesh: Mesh, edit surface: [Int], coins: [u64]) {
  proved require heights.fit(mesh, surface)
  claim heights.fit(mesh, surface) and heights.share_border(mesh, surface, old surface)

  for node in 0..mesh.links.size {
    invariant heights.fit(mesh, surface) and heights.share_border(mesh, surface, old surface)

    _ = heights.try_flip(mesh, edit surface, node, coin(coins, node))
  }
}
