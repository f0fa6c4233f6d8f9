// Covers a region of squares with dominoes, or a region of triangles with lozenges.

pub module

import random { Rng }
import ./src/border
import ./src/bottleneck
import ./src/coupling
import ./src/extremes
import ./src/flipping
import ./src/from_tiles
import ./src/frozen
import ./src/grid
import ./src/heights
import ./src/holes
import ./src/laying
import ./src/matching
import ./src/mesh { Mesh }
import ./src/mixing
import ./src/peeling
import ./src/proofs/thurston
import ./src/relief
import ./src/route

pub type Grid = grid.Grid
pub type Coordinate = grid.Coordinate
pub type Cell = grid.Cell
pub type Point = grid.Point
pub type Tile = grid.Tile
pub type Bottleneck = bottleneck.Bottleneck
pub type BadTiles = from_tiles.BadTiles
pub type Corner = heights.Corner
pub type Direction = heights.Direction
pub type Flip = flipping.Flip

pub data ImpossibleFlip { flip: Flip }

// No covering of the region has this tile, since the other cells couldn't be covered around it.
pub data ImpossibleTile { tile: Tile }

pub data DifferentRegions {}

pub type Refusal = no_covering(Bottleneck)

Refusal is Shown {
  fn text(self) -> LogLine {
    :no_covering(reason) = self
    (need, have) = (reason.cells.size, reason.neighbors.size)
    first = reason.cells.first() else return "no covering exists"
    "no covering exists: some cells, from {first} on, outnumber their neighbors {need} to {have}"
  }
}

ImpossibleFlip is Shown {
  fn text(self) -> LogLine { "no tiles can flip {@flip.direction.name} at {@flip.at}" }
}

ImpossibleTile is Shown {
  fn text(self) -> LogLine { "no covering joins the cells {@tile.dark} and {@tile.light}" }
}

DifferentRegions is Shown {
  fn text(self) -> LogLine { "the coverings are of different regions" }
}

// A set of cells that has at least one covering.
pub type Region { mesh: Frozen<Mesh>, bounds: extremes.Extremes }
  claim @bounds.fit(@mesh)
  claim peeling.is_possible(@mesh)

// One way to cover a region. It shares the region's mesh, so a copy only costs its heights.
pub type Covering { mesh: Frozen<Mesh>, heights: List<Int> }
  claim heights.fit(@mesh, @heights)

pub Covering is Equal

// uniform holds a covering that's as likely as any other. unmet means that the limit on sweeps came
// before the runs from the lowest and highest coverings met. It holds the lower run's covering,
// which is a proper one, but is biased.
pub type Sample = uniform(Covering) | unmet(Covering)

// The cells may come in any order, and one that's repeated counts once. They may form several
// pieces, have holes, and touch at corners.
pub fn Region.new(grid: Grid, cells: [Cell]) -> Region fails Refusal {
  claim if succeeds {
    result.grid() == grid and every cell: Cell { result.cells().has(cell) == cells.has(cell) }
  }

  claim if fails {
    every tiles: List<Tile> { not grid.is_covering(cells, tiles) }
  }

  claim if fails :no_covering(reason) { reason.is_real(grid, cells) }
  claim if succeeds and not result.is_solid() {
    any gap: Cell { holes.is_surrounded(grid, cells, gap) }
  }

  whole = Mesh(grid, cells)
  {
    match border.follow(whole) {
      :solid(border_heights) => solid_region(whole, border_heights)
      :holed(hole) => {
        if not hole.is_real(grid, cells) { panic("the hole that was found isn't one") }
        holed_region(whole)
      }
    }
  } catch reason {
    if not reason.is_real(grid, cells) { panic("the bottleneck that was found isn't one") }
    fail Refusal.no_covering(reason)
  }
}

// Without holes, the border's heights are known, and the extremes are found from those.
fn solid_region(take mesh: Mesh, border_heights: [Int?]) -> Region fails Bottleneck {
  proved require mesh.is_sound(), not mesh.is_divided()

  bounds = extremes.find(mesh, border_heights)
  if not peeling.confirm(mesh) { panic("the region has a hole that wasn't found") }
  Region { mesh: Frozen.of(mesh), bounds }
}

// With holes, any one covering is found first. It divides the mesh, and the extremes are found from
// there.
fn holed_region(whole: Mesh) -> Region fails Bottleneck {
  proved require whole.is_sound()
  claim if succeeds {
    result.grid() == whole.grid and result.cells() == whole.cells()
  }

  partners = matching.find(whole)
  mesh = whole.divided(partners, matching.blocks(whole, partners))
  bounds = extremes.from_base(mesh)
  if not peeling.confirm(mesh) { panic("a block has a gap that isn't a ring's") }
  Region { mesh: Frozen.of(mesh), bounds }
}

// Whether the region is stored as one without holes is, with a height for each corner.
pub spec fn Region.is_solid(self) -> Bool { not @mesh.is_divided() }

pub fn Region.grid(self) -> Grid { @mesh.grid }

// Returns the cells in reading order.
pub fn Region.cells(self) -> List<Cell> { @mesh.cells() }

// Whether a covering is one of this region's.
pub spec fn Region.owns(self, covering: Covering) -> Bool {
  identical(covering.mesh, @mesh) and @bounds.admit(@mesh, covering.heights)
}

// Whether a covering has exactly these tiles, whichever cell of each they call dark.
pub spec fn Covering.is_made_of(self, tiles: [Tile]) -> Bool {
  thurston.describe(@mesh, @heights, tiles)
}

// A claim about every Covering that a region owns is about every way of laying tiles on it.
pub proof fn Region.owns_every_laying(self, tiles: [Tile]) {
  require @grid().is_covering(@cells(), tiles)
  claim any covering: Covering { @owns(covering) and covering.is_made_of(tiles) }

  thurston.tiles_have_heights(@mesh, @bounds, tiles)
  prove every surface: List<Int> {
    if @bounds.admit(@mesh, surface) and thurston.follow(@mesh, surface, tiles) {
      any covering: Covering { @owns(covering) and covering.is_made_of(tiles) }
    }
  } by {
    thurston.heights_describe(@mesh, surface, tiles)

    // This is the covering that the claim says exists.
    laid = Covering { mesh: @mesh, heights: surface }

    // It has the region's border, and the caller's tiles.
    prove @owns(laid) and laid.is_made_of(tiles)
  }
}

// Whether this covering is nowhere higher than another.
pub spec fn Covering.is_below(self, other: Covering) -> Bool {
  heights.is_below(@heights, other.heights)
}

// Returns the covering that no other is below at any point.
pub fn Region.lowest(self) -> Covering {
  claim @owns(result)
  claim every other: Covering {
    if @owns(other) { result.is_below(other) }
  }

  Covering { mesh: @mesh, heights: @bounds.lowest }
}

// Returns the covering that no other is above at any point.
pub fn Region.highest(self) -> Covering {
  claim @owns(result)
  claim every other: Covering {
    if @owns(other) { other.is_below(result) }
  }

  Covering { mesh: @mesh, heights: @bounds.highest }
}

// Whether every way of laying tiles on the region has this one, which names its dark cell first.
pub spec fn Region.always_has(self, tile: Tile) -> Bool { frozen.is_always_laid(@mesh, tile) }

// Returns the tiles that all coverings share, in the reading order of their dark cells.
pub fn Region.frozen_tiles(self) -> List<Tile> {
  claim every covering: Covering {
    if @owns(covering) {
      every tile in result { covering.has(tile) }
    }
  }

  claim every tile: Tile { result.has(tile) == @always_has(tile) } by {
    frozen.shared_is_always_laid(@mesh, @bounds, tile)
  }

  claim result.all_distinct(tile => tile)

  frozen.tiles(@mesh, @bounds)
}

// Returns the same tiles, grouped into areas that are joined by their sides.
pub fn Region.frozen_areas(self) -> List<List<Tile>> {
  claim every tile: Tile { result.any(area => area.has(tile)) == @always_has(tile) } by {
    frozen.shared_is_always_laid(@mesh, @bounds, tile)
  }

  frozen.areas(@mesh, @bounds)
}

// Draws a covering by coupling from the past, starting at most max_sweeps ago. That takes less than
// six times as long as a shuffle of max_sweeps. If you give no limit, a region with holes gets a
// million sweeps, or a billion divided by its number of cells if that's more. One without holes
// goes on until the runs meet.
//
// After an unmet sample, try the same seed with a higher limit. Trying other seeds until one is
// quick enough would favor the coverings that are quick to reach.
pub fn Region.sample(self, seed: u64, max_sweeps: Size? = none) -> Sample {
  claim if @is_solid() and max_sweeps is none { result is :uniform(_) }
  claim match result {
    :uniform(covering) | :unmet(covering) => @owns(covering)
  }

  claim if result is :uniform(covering) {
    any ago: Size {
      ago <= (@sweep_limit(max_sweeps) else ago) and @all_lead_to(covering, seed, ago)
    }
  }

  claim if result is :unmet(covering) {
    @sweep_limit(max_sweeps) is some(limit)
      and covering.heights == coupling.outcome(@mesh, @bounds.lowest, seed, limit)
      and covering.heights != coupling.outcome(@mesh, @bounds.highest, seed, limit)
  }

  coupling.Runs { low, high, sweeps } =
    coupling.couple(@mesh, @bounds, seed, @sweep_limit(max_sweeps))
  covering = Covering { mesh: @mesh, heights: low }
  if covering.heights != high { return :unmet(covering) }

  prove every start: Covering {
    if @owns(start) {
      coupling.outcome(@mesh, start.heights, seed, sweeps) == covering.heights
    }
  } by {
    coupling.all_runs_meet(@mesh, @bounds, start.heights, seed, sweeps)
  }

  :uniform(covering)
}

// A small region's sweeps are quick, so by default it gets as many as would visit this many cells.
const default_cell_visits = 1_000_000_000

// A large region needs more sweeps for its runs to meet, so the default never falls below this.
const min_default_sweeps = 1_000_000

// Around holes, the runs may stay apart for longer than anyone can wait, even on a small floor.
fn Region.sweep_limit(self, given: Size?) -> Size? {
  claim if given is not none or @is_solid() { result == given }

  if given is not none or not @mesh.is_divided() { return given }
  max(min_default_sweeps, default_cell_visits / @mesh.faces.size)
}

// Whether every covering of the region, started this many sweeps ago, is now the same one.
pub spec fn Region.all_lead_to(self, end: Covering, seed: u64, sweeps: Size) -> Bool {
  every start: Covering {
    if @owns(start) {
      coupling.outcome(@mesh, start.heights, seed, sweeps) == end.heights
    }
  }
}

// Returns the covering that's made of these tiles. They and their cells may come in any order.
pub fn Region.covering(self, tiles: [Tile]) -> Covering fails BadTiles {
  claim succeeds == @grid().is_covering(@cells(), tiles)
  claim if succeeds { @owns(result) and result.is_made_of(tiles) }
  claim if fails BadTiles(reason) { reason.is_true_of(@grid(), @cells(), tiles) }

  // So a region has just one Covering for each way of laying tiles.
  claim every other: Covering {
    if succeeds and @owns(other) and other.is_made_of(tiles) { other == result }
  }

  Covering { mesh: @mesh, heights: from_tiles.heights_of(@mesh, @bounds, tiles) }
}

pub fn Covering.grid(self) -> Grid { @mesh.grid }

// Returns the region's cells, in reading order.
pub fn Covering.cells(self) -> List<Cell> { @mesh.cells() }

pub spec fn Covering.has(self, tile: Tile) -> Bool {
  heights.has_tile(@mesh, @heights, tile, @mesh.faces.size)
}

// Returns the tiles, in the reading order of their dark cells.
pub fn Covering.tiles(self) -> List<Tile> {
  claim @grid().is_covering(@cells(), result)
  claim every tile: Tile { result.has(tile) == @has(tile) }
  claim every region: Region {
    if region.owns(self) { region.grid().is_covering(region.cells(), result) }
  }

  heights.tiles(@mesh, @heights)
}

// Returns the tile that covers a cell, or none if the cell is outside the region.
pub fn Covering.tile_at(self, cell: Cell) -> Tile? {
  claim (result is not none) == @cells().has(cell)
  claim if result is some(tile) { @has(tile) and (tile.dark == cell or tile.light == cell) }

  proof heights.every_face_has_a_mate(@mesh, @heights)
  heights.tile_on(@mesh, @heights, try @mesh.face_at(cell))
}

// Returns the height of every corner, in reading order. Going clockwise around a dark cell, it
// rises by 1 along each side that no tile lies across. The first corner of each piece is at 0.
// Where the region is pinched, or along a seam, a point is listed once for each part that meets
// there, since they can differ.
pub fn Covering.height_map(self) -> List<Corner> {
  var corners = relief.corners(@mesh, @heights)
  corners.sort_by(corner => (corner.point.y, corner.point.x))
  corners
}

// Returns a cell's part of the height map, in the order of Grid.corners, or none if the cell is
// outside the region.
pub fn Covering.corners_of(self, cell: Cell) -> List<Corner>? {
  relief.corners_of(@mesh, @heights, try @mesh.face_at(cell))
}

// Whether a flip names an inner point or a ring, and moving its height would leave a covering.
pub spec fn Covering.allows(self, flip: Flip) -> Bool {
  flipping.is_possible(@mesh, @heights, flip)
}

// Returns the flips that are possible now, in reading order.
pub fn Covering.flips(self) -> List<Flip> {
  claim every flip: Flip { result.has(flip) == @allows(flip) }

  flipping.possible(@mesh, @heights)
}

// Whether this covering has a tile that it wouldn't have after a flip.
pub spec fn Covering.would_lose(self, tile: Tile, flip: Flip) -> Bool {
  flipping.lifts(@mesh, @heights, flip, tile)
}

// Returns the tiles that a flip would lift, in the reading order of their dark cells.
pub fn Covering.lifted_by(self, flip: Flip) -> List<Tile> fails ImpossibleFlip {
  claim succeeds == @allows(flip)
  claim if succeeds {
    every tile: Tile { result.has(tile) == @would_lose(tile, flip) }
  }

  flipping.lifted(@mesh, @heights, flip) else fail ImpossibleFlip { flip }
}

// Makes a flip. If it isn't possible, nothing changes.
pub fn Covering.flip(edit self, flip: Flip) fails ImpossibleFlip {
  claim @grid() == (old self).grid() and @cells() == (old self).cells()
  claim every region: Region {
    if region.owns(old self) { region.owns(self) }
  }

  claim succeeds == (old self).allows(flip)
  claim if fails { identical(self, old self) }
  claim if succeeds { @heights == flipping.flipped(@mesh, old @heights, flip) }
  claim every region: Region {
    if region.owns(old self) and region.is_solid() {
      every tile: Tile {
        if not @grid().has_corner(tile.dark, flip.at) { @has(tile) == (old self).has(tile) }
      }
    }
  }

  if not flipping.try_flip(@mesh, edit @heights, flip) { fail ImpossibleFlip { flip } }
}

// Mixes the covering by random flips. Each sweep tries one flip at each inner point and each ring.
// No number of sweeps makes the result exactly uniform, so for that use Region.sample.
pub fn Covering.shuffle(edit self, edit rng: Rng, sweeps: Size) {
  claim @grid() == (old self).grid() and @cells() == (old self).cells()
  claim every region: Region {
    if region.owns(old self) { region.owns(self) }
  }

  claim @heights == mixing.shuffled(@mesh, old @heights, old rng, sweeps)
  claim identical(rng, mixing.after_sweeps(@mesh, old rng, sweeps))

  for done in 0..sweeps {
    invariant identical(rng, mixing.after_sweeps(@mesh, old rng, done))

    mixing.sweep(@mesh, edit @heights, mixing.toss(@mesh, edit rng))
  }
}

// Whether both have the same grid and cells, even if those came from separate calls.
pub spec fn Covering.shares_region_with(self, other: Covering) -> Bool {
  (ours, theirs) = (@mesh, other.mesh)
  (ours.grid, ours.faces, ours.points, ours.links, ours.is_divided())
    == (theirs.grid, theirs.faces, theirs.points, theirs.links, theirs.is_divided())
}

// Whether this is where the first count flips lead from another covering.
pub spec fn Covering.is_reached(self, start: Covering, flips: [Flip], count: Int) -> Bool {
  @heights == route.played(start.mesh, start.heights, flips, count)
}

// Returns a shortest sequence of flips that turns this covering into another of the same region.
pub fn Covering.flips_to(self, goal: Covering) -> List<Flip> fails DifferentRegions {
  claim succeeds == @shares_region_with(goal)
  claim if succeeds { route.leads_to(@mesh, @heights, result, goal.heights) }
  claim if succeeds {
    result.size == route.fewest_flips(@mesh, @heights, goal.heights)
  }

  claim every other: List<Flip> {
    if succeeds and route.leads_to(@mesh, @heights, other, goal.heights) {
      result.size <= other.size
    }
  }

  if not @mesh.matches(goal.mesh) { fail DifferentRegions {} }
  route.find(@mesh, @heights, goal.heights)
}

// Returns how many flips flips_to would return, without listing them.
pub fn Covering.distance_to(self, goal: Covering) -> Size fails DifferentRegions {
  claim succeeds == @shares_region_with(goal)
  claim if succeeds { result == route.fewest_flips(@mesh, @heights, goal.heights) }

  if not @mesh.matches(goal.mesh) { fail DifferentRegions {} }
  route.distance(@mesh, @heights, goal.heights)
}

// Whether no way of laying tiles on the region has this one, whichever cell it calls dark.
pub spec fn Region.never_has(self, tile: Tile) -> Bool { laying.is_never_laid(@mesh, tile) }

// Whether some flips can be played on this covering, and then leave another.
pub spec fn Covering.leads_to(self, end: Covering, flips: [Flip]) -> Bool {
  identical(end.mesh, @mesh) and route.leads_to(@mesh, @heights, flips, end.heights)
}

// Lays a tile, whose cells may come in either order. The other tiles make way by as few flips as
// possible, and of two results that are equally near, this takes the higher. Returns the flips, in
// an order in which they can be played. If it fails, nothing changes.
pub fn Covering.lay(edit self, tile: Tile) -> List<Flip> fails BadTiles | ImpossibleTile {
  spec wanted = Tile(tile.dark, tile.light)
  claim @grid() == (old self).grid() and @cells() == (old self).cells()
  claim every region: Region {
    if region.owns(old self) { region.owns(self) }
  }

  claim if succeeds { @has(wanted) and (old self).leads_to(self, result) }
  claim every rival: Covering {
    every flips: List<Flip> {
      if succeeds and rival.has(wanted) and (old self).leads_to(rival, flips) {
        result.size < flips.size or (result.size == flips.size and rival.is_below(self))
      }
    }
  }

  claim if fails { identical(self, old self) }
  claim if fails BadTiles(reason) {
    reason is :not_neighbors(_) | :outside(_) and reason.is_true_of(@grid(), @cells(), [tile])
  }

  claim if fails ImpossibleTile(refused) {
    refused.tile == tile
      and @grid().touches(tile.dark, tile.light)
      and @cells().has(tile.dark)
      and @cells().has(tile.light)
  }

  claim every region: Region {
    if fails and region.owns(self) { region.never_has(tile) }
  } by {
    laying.no_way_has_it(@mesh, region.bounds, @heights, tile)
  }

  (face, other) = from_tiles.faces_of(@mesh, tile)
  proof laying.has_if_joined(@mesh, tile, face, other)
  laying.join(@mesh, edit @heights, face, other) else fail ImpossibleTile { tile }
}
