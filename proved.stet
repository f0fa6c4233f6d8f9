// Rules that take several calls to state. Each makes the calls that a user would.

import bytes { Bytes }
import json { Json }
import ./tilings { Cell, Corner, Covering, Flip, Grid, Point, Region, Tile }

// Around holes, a sample that's given no limit is the one that the usual limit gives.
pub fn holes_bring_a_limit(region: Region, seed: u64) -> Bool {
  proved require not region.is_solid()
  claim result

  limit = max(1_000_000, 1_000_000_000 / region.cells().size)
  region.sample(seed) == region.sample(seed, limit)
}

// However you lay tiles, they're accepted and lie between the lowest and the highest.
pub fn any_tiles_lie_between(region: Region, tiles: [Tile]) -> ProofOnly<Bool> {
  proved require region.grid().is_covering(region.cells(), tiles)
  claim succeeds and result

  covering = region.covering(tiles)
  (lowest, highest) = (region.lowest(), region.highest())
  proof_only(
    covering.is_made_of(tiles) and lowest.is_below(covering) and covering.is_below(highest)
  )
}

// No flip of a sequence fails, and the last one leaves the covering that was asked for.
pub fn a_sequence_plays_back(region: Region, start: Covering, goal: Covering) -> Bool {
  proved require region.owns(start), region.owns(goal)
  claim succeeds and result

  var covering = copy start
  flips = start.flips_to(goal)
  for turn, flip in flips {
    invariant region.owns(covering) and covering.is_reached(start, flips, turn)

    covering.flip(flip)
  }

  covering == goal
}

// A tile of any covering can be laid on any other, by no more flips than that covering is away.
pub fn no_covering_is_nearer(region: Region, start: Covering, rival: Covering, tile: Tile) -> Bool {
  proved require region.owns(start), region.owns(rival), rival.has(tile)
  claim succeeds and result

  // These tiles are a way of laying it, so it can't be refused.
  tiles = rival.tiles()
  prove region.grid().is_covering(region.cells(), tiles) and tiles.has(tile)

  var covering = copy start
  flips = covering.lay(tile)
  covering.tiles().has(tile) and flips.size <= start.flips_to(rival).size
}

// No flip that made way for a tile fails, and the last one leaves the same covering.
pub fn making_way_plays_back(region: Region, start: Covering, tile: Tile) -> Bool {
  proved require region.owns(start)
  claim succeeds and result

  var laid = copy start, covering = copy start
  flips = laid.lay(tile) catch _ { return laid == start }
  for turn, flip in flips {
    invariant region.owns(covering) and covering.is_reached(start, flips, turn)

    covering.flip(flip)
  }

  covering == laid
}

// Each of these, whatever it holds, reads back equal from either form.
pub fn saved_values_read_back(
  grid: Grid,
  cell: Cell,
  point: Point,
  tile: Tile,
  flip: Flip,
  corner: Corner,
) -> Bool {
  claim result

  reads_back(grid)
    and reads_back(cell)
    and reads_back(point)
    and reads_back(tile)
    and reads_back(flip)
    and reads_back(corner)
}

fn reads_back<T: Json + Bytes<bytes.Anywhere> + Equal>(value: T) -> Bool {
  json.try_decode<T>(json.encode(value)) == value
    and bytes.try_decode<T>(bytes.encode(value)) == value
}
