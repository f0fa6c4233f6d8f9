// Rules that take several calls to state. Each makes the calls that a user would.

import ./tilings { Covering, Region, Tile }

// Rule 4: however you lay tiles, they're accepted and lie between the lowest and the highest.
pub fn any_tiles_lie_between(region: Region, tiles: [Tile]) -> ProofOnly<Bool> {
  proved require region.grid().is_covering(region.cells(), tiles)
  claim succeeds and result

  covering = region.covering(tiles)
  (lowest, highest) = (region.lowest(), region.highest())
  proof_only(
    covering.is_made_of(tiles) and lowest.is_below(covering) and covering.is_below(highest)
  )
}

// Rule 6: no flip of a sequence fails, and the last one leaves the covering that was asked for.
pub fn a_sequence_plays_back(region: Region, start: Covering, goal: Covering) -> Bool {
  proved require region.owns(start), region.owns(goal)
  claim succeeds and result

  var covering = copy start
  flips = start.flips_to(goal)
  for turn, flip in flips {
    invariant region.owns(covering) and covering.is_reached(start, flips, turn)

    covering.flip(flip)
  }

  covering == goal
}
