// Mixes a covering by random flips.
//
// A sweep tosses a coin for each inner node in turn, and flips the node the way that the coin says
// if it can. That leaves a uniformly random covering uniform. And if two coverings are swept with
// the same coins, the lower one never passes the higher.

import random { Rng }
import ./heights { Direction }
import ./mesh { Mesh }

// Returns the coins for one sweep, 64 to a number.
pub fn toss(mesh: Mesh, edit rng: Rng) -> List<u64> {
  claim result == tossed(mesh, old rng)
  claim identical(rng, after_sweeps(mesh, old rng, 1))

  var coins = List<u64>()
  for count in 0..mesh.links.size.ceil_div(64) {
    invariant coins == numbers(old rng, count) and identical(rng, advanced(old rng, count))

    coins.push(rng.next())
  }

  coins
}

// The generator's next numbers, enough of them to give each inner node a bit of its own.
pub spec fn tossed(mesh: Mesh, rng: Rng) -> [u64] { numbers(rng, (mesh.links.size + 63) / 64) }

// A generator once it has given the coins for this many sweeps.
pub spec fn after_sweeps(mesh: Mesh, rng: Rng, sweeps: Int) -> Rng {
  if sweeps <= 0 { return rng }
  earlier = after_sweeps(mesh, rng, sweeps - 1)
  advanced(earlier, tossed(mesh, earlier).size)
}

spec fn numbers(rng: Rng, count: Int) -> [u64] {
  claim result.size == max(count, 0)

  if count <= 0 { [] } else { numbers(rng, count - 1) + [draw(advanced(rng, count - 1)).0] }
}

// A generator once it has given this many numbers.
spec fn advanced(rng: Rng, count: Int) -> Rng {
  if count <= 0 { rng } else { draw(advanced(rng, count - 1)).1 }
}

// Rng.next, in a form that a claim can call.
fn draw(rng: Rng) -> (u64, Rng) {
  var next = copy rng
  number = next.next()
  (number, next)
}

fn coin(coins: [u64], node: Size) -> Direction {
  claim result == coin_for(coins, node)

  if ((coins[node / 64] >> (node % 64)) & 1) == 1 { :up } else { :down }
}

pub fn sweep(mesh: Mesh, edit surface: [Int], coins: [u64]) {
  proved require heights.fit(mesh, surface)
  claim heights.fit(mesh, surface) and heights.share_border(mesh, surface, old surface)
  claim surface == swept(mesh, old surface, coins, mesh.links.size)

  for node in 0..mesh.links.size {
    _ = heights.try_flip(mesh, edit surface, node, coin(coins, node))
  }
}

spec fn coin_for(coins: [u64], node: Size) -> Direction {
  word = coins.get(node / 64) else return :down
  if ((word >> (node % 64)) & 1) == 1 { :up } else { :down }
}

// The heights once a sweep has visited this many nodes.
pub spec fn swept(mesh: Mesh, start: [Int], coins: [u64], count: Size) -> [Int] {
  if count == 0 { return start }
  heights.nudged(mesh, swept(mesh, start, coins, count - 1), count - 1, coin_for(coins, count - 1))
}

// The heights after this many sweeps, each of which tosses new coins.
pub spec fn shuffled(mesh: Mesh, start: [Int], rng: Rng, sweeps: Int) -> [Int] {
  if sweeps <= 0 { return start }
  coins = tossed(mesh, after_sweeps(mesh, rng, sweeps - 1))
  swept(mesh, shuffled(mesh, start, rng, sweeps - 1), coins, mesh.links.size)
}

pub proof fn sweep_keeps_order(mesh: Mesh, low: [Int], high: [Int], coins: [u64], count: Size) {
  require heights.fit(mesh, low), heights.fit(mesh, high), heights.is_below(low, high)
  require count <= mesh.links.size
  claim heights.fit(mesh, swept(mesh, low, coins, count))
  claim heights.fit(mesh, swept(mesh, high, coins, count))
  claim heights.is_below(swept(mesh, low, coins, count), swept(mesh, high, coins, count))

  if count > 0 {
    node = count - 1
    sweep_keeps_order(mesh, low, high, coins, node)
    (lower, higher) = (swept(mesh, low, coins, node), swept(mesh, high, coins, node))
    heights.flip_keeps_fit(mesh, lower, node, coin_for(coins, node))
    heights.flip_keeps_fit(mesh, higher, node, coin_for(coins, node))
    heights.flip_keeps_order(mesh, lower, higher, node, coin_for(coins, node))
  }
}
