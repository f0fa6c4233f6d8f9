# tilings

This Stet package finds ways to cover a floor with tiles of two cells each: dominoes on a grid of squares, or lozenges on a grid of triangles. It's for programs that need varied ways to cover one shape, such as those of parquet designers, puzzle makers and probability teachers. The floor may have any shape, and may have holes, such as a room's pillars.

You describe the floor as a *region* of cells. The package gives you a random *covering*, in which each cell is under exactly one tile, or tells you why there is none. You can then change the covering by small moves, lay a tile where you want one, find the tiles that all coverings share, and save your design.

## Getting a random covering
Add the package to your project with `stet add PATH/TO/THIS/FOLDER floors/tilings`. This program draws a floor with one pillar, gets a random covering and reads its tiles:

```stet
import floors/tilings { Region }
import floors/tilings/shapes

fn main() {
  // Each # is a cell. This fails if the floor can't be covered.
  region = Region(:squares, shapes.drawn("""
    ######
    #..###
    ######
    """))

  // The same seed always gives the same covering. For a new one, use Random.bytes(8).load_le64(0).
  seed: u64 = 1
  floor = match region.sample(seed) {
    :uniform(covering) => covering

    // Around holes, the package may give up on a fair draw. What it returns is still a covering.
    :unmet(covering) => {
      Console.print("This one is biased. Try seed {seed} again, with a higher limit.")
      covering
    }
  }

  for tile in floor.tiles() { Console.print("a tile on {tile.dark} and {tile.light}") }
}
```

It prints:

```text
a tile on (0, 0) and (0, 1)
a tile on (2, 0) and (1, 0)
a tile on (4, 0) and (5, 0)
a tile on (3, 1) and (3, 0)
a tile on (5, 1) and (5, 2)
a tile on (0, 2) and (1, 2)
a tile on (2, 2) and (3, 2)
a tile on (4, 2) and (4, 1)
```

A cell is a column x and a row y, with y growing downward. Cells are colored like a chessboard, so each tile has one dark cell and one light one.

A *uniform* sample is one for which every covering was equally likely. The package gets it by making random *flips*. A flip turns the two dominoes or three lozenges around a point, or a *ring* of tiles around a hole. A *sweep* tries one random flip at each inner point and each ring. The package runs the same sweeps from the region's two extreme coverings, the *lowest* and the *highest*, and uses more and more of them until both runs end at the same covering. This is called coupling from the past.

A sample is *unmet* if it reached its limit on sweeps before the two runs met. It still holds a proper covering, but one that's biased toward the lowest. After an unmet sample, try the **same** seed with a higher limit, as in `region.sample(seed, max_sweeps: 5_000_000)`. Keeping only the seeds that were quick would favor some coverings. Some floors with holes [stall](#floors-that-stall), and stay unmet for longer than you can wait.

A `max_sweeps` that you give is used as it is, however high or low. If you give none, a region without holes has no limit, so its sample is always uniform, but [may be slow](#how-long-it-takes). A region with holes then gets a million sweeps, or a billion divided by its number of cells, rounded down, if that's more. That's 1,302,083 for 768 cells, and the answer is just what you'd get by giving that limit. It limits sweeps and not time: running out takes 10 to 20 seconds on a thousand cells, and longer in proportion on more.

A sample is only as uniform as the numbers behind it, which come from a 64-bit seed and the generator in `random`. Where coverings outnumber the 2^64 seeds, as they do on an Aztec diamond of order 11, some never come up.

To see a covering, run the demo in this folder. It draws a random `diamond`, `square`, `hexagon` or `house`, given a size and a seed:

    stet build demo/main.stet -o tmp/demo
    tmp/demo hexagon 30 1 > tmp/floor.svg

## Describing a floor
`Region(grid, cells)` takes `:squares` or `:triangles`, and a list of cells. The module `shapes` lists the cells of a `rectangle`, an `aztec_diamond`, a `hexagon`, or a picture that you've `drawn`. A region may be in several pieces, may be pinched at corners, and may have holes of any number and shape, with other pieces inside them. If it can't be covered, the call fails with `no_covering` and a *bottleneck*, which is a list of cells that outnumber all their neighbors.

On both grids, a cell is dark if x + y is even. A dark triangle points up, and a light one down. Coordinates lie strictly between -2^62 and 2^62.

In a picture, a full stop is a gap, and so is every character that Unicode counts as white space, such as a space, a tab or a no-break space. Any other is a cell, including a middle dot (`·`). Each character is one column wide, so **tabs aren't expanded.** A row ends at LF or CR LF.

## Using a covering
| Call | What it does |
|-|-|
| `covering.tiles()`, `tile_at(cell)` | Returns all of its tiles, or the one on a cell |
| `grid.outline(tile)`, `corners(cell)` | Returns points for drawing. `outline` panics if the tile's cells aren't neighbors |
| `region.covering(tiles)` | Makes a covering of your own design |
| `region.lowest()`, `highest()` | Returns one of the two extreme coverings |
| `region.frozen_tiles()`, `frozen_areas()` | Returns the *frozen* tiles, which all coverings share, as one list or in patches |
| `covering.flips()`, `flip(flip)` | Lists the possible flips, or makes one |
| `covering.lifted_by(flip)` | Returns the tiles that a possible flip would lift |
| `covering.shuffle(edit rng, sweeps)` | Makes that many sweeps, with an `rng` such as `random.new(7)`. On [some floors](#floors-that-stall) that doesn't mix it well |
| `covering.flips_to(goal)`, `distance_to(goal)` | Returns a shortest flip sequence, or its length. Both coverings need the same grid and cells, even if those came from separate calls |
| `covering.lay(tile)` | Lays that tile by as few flips as possible, and returns them |
| `covering.height_map()`, `corners_of(cell)` | Returns all of its [heights](#heights-rings-and-seams), or those around a cell |

### Laying a tile by hand
`covering.lay(Tile(a, b))` puts a tile on two neighboring cells, in either order, whatever lies on them now. The other tiles make way by as few flips as possible, and a ring counts as one. Of two results that are equally near, you get the higher. The flips are returned in an order in which they can be played, and the same request always gives the same list. It's empty if the tile was there already. The tile isn't pinned, so later flips, shuffles and tiles may lift it.

```stet
import floors/tilings { Cell, Region, Tile }
import floors/tilings/shapes

fn main() {
  region = Region(:squares, shapes.rectangle(6, 6))
  var floor = region.lowest()
  flips = floor.lay(Tile(Cell { x: 0, y: 0 }, Cell { x: 0, y: 1 }))
  Console.print("the others made way by {flips.size} flips")

  // To undo it, make the reverse of each flip, last first.
  for flip in flips.reversed() { floor.flip(flip.reversed()) }
  Console.print("back where it started: {floor == region.lowest()}")
}
```

A call that fails changes nothing. It fails with `not_neighbors` or `outside` as `covering(tiles)` does. **It fails with `ImpossibleTile` if no covering has that tile,** because the other cells couldn't be covered around it. The middle two cells of a 4 by 1 strip are such a tile, and so is any that would lift a frozen one.

### Saving a design
A `Grid`, `Cell`, `Point`, `Tile`, `Flip` or `Corner` can be written as JSON or as Stet's bytes, alone or in a record of your own. To save a covering, save its grid, cells and tiles, and rebuild it from those.

```stet
import bytes { Bytes }
import json { Json }
import floors/tilings { Cell, Grid, Region, Tile }
import floors/tilings/shapes

data Design is Json, Bytes { grid: Grid, cells: List<Cell>, tiles: List<Tile> }

fn main() {
  floor = Region(:squares, shapes.rectangle(2, 2)).lowest()
  text = json.encode(Design { grid: floor.grid(), cells: floor.cells(), tiles: floor.tiles() })

  saved = json.decode<Design>(text)
  restored = Region(saved.grid, saved.cells).covering(saved.tiles)
  Console.print("the same floor: {restored == floor}")
}
```

In JSON, a grid is `"squares"` or `"triangles"`, a tile is `{"dark":{"x":0,"y":0},"light":{"x":1,"y":0}}`, a flip is `{"at":{"x":1,"y":1},"direction":"up"}`, and a corner is `{"point":{"x":1,"y":0},"height":1}`. Reading a cell fails if its coordinates are out of range.

## Floors that stall
**A large hole, many small holes or a long thin wall can stall samples and shuffles,** on squares or on triangles. A ring can only turn when all of its tiles are in line, which is rare around a large or long hole. Small holes can be as bad when there are many. A stalled sample is unmet. A stalled shuffle gives no sign: its tiles move, but it stays on the side where it started. For example, a 60 by 60 floor stalls around one hole of 14 by 14, and a 32 by 32 floor stalls around 64 holes of 2 by 2. [slow/README.md](slow/README.md) has the measurements.

**To find out whether your floor stalls,** measure it, since you can't tell by looking. Take ten samples, whose limit is the number of sweeps that you mean to shuffle by, and count the unmet ones:

```stet
fn unmet_of_ten(region: Region, sweeps: Size) -> Int {
  List.filled_by(10, seed => region.sample(u64(seed), sweeps)).count(each => each is :unmet(_))
}
```

If none is unmet, a shuffle that long has usually forgotten where it started. If some are, try ten times the sweeps, since a large floor needs more even without holes. On a plain 120 by 120 floor, all ten were unmet at 10,000 sweeps and none at 100,000. If they stay unmet for as long as you can wait, treat the floor as stalled.

**To get varied designs of a floor that stalls,** start each shuffle from a random point on the way from the lowest to the highest:

```stet
fn varied_design(region: Region, edit rng: random.Rng) -> Covering {
  var design = region.lowest()
  route = design.flips_to(region.highest())
  for flip in route[..rng.below(route.size + 1)] { design.flip(flip) }
  design.shuffle(edit rng, sweeps: 10_000)
  design
}
```

**These designs are varied, but not uniform.** For a uniform one, keep an unmet sample's seed and raise the limit.

If one large hole is the trouble, you can also open it. Take any covering's tiles along a path from the hole to the outside, remove their cells, sample what's left and put those tiles back. That sample is uniform only among the coverings that have those tiles.

## What's proved
These hold for every call that returns, with holes or without. "Every covering" means every way of laying tiles on the region: it's proved that each has exactly one `Covering`, which is Thurston's theorem. The rules share three gaps:
- None says that a call will end or won't panic, or that a sample's runs will ever meet.
- They're about the [heights](#heights-rings-and-seams) that a covering stores. Without holes, that's one for each corner. With holes, it's one for each inner point or ring that can move, measured from any ring that carries it along. That `height_map` and `corners_of` report the right heights from those is only tested.
- In them, a flip is a move of one stored height, up or down, that leaves a covering. Around holes, it's only tested that those moves are the tight loops [described below](#heights-rings-and-seams).

The rules are:
- A region is refused only if it has no covering. That rests on a check of its bottleneck, which is made on every call.
- The `tiles()` of any covering cover each of the region's cells exactly once, and each tile is two neighbors inside it. That stays so after any flip or shuffle. `tile_at` returns the one on your cell.
- `covering(tiles)` accepts your tiles exactly when they cover the region, and returns a covering of just those tiles. If it refuses them, the tile or cell that it names has the fault that it says.
- `flips()` lists every possible flip, and `flip` succeeds for just those. A flip moves its own height and no other. In a region without holes, it keeps every tile that doesn't touch its point. A flip that fails changes nothing.
- `lifted_by` succeeds for the same flips, and returns exactly the tiles that would be gone after the flip.
- Every covering's heights lie between the lowest's and the highest's.
- `frozen_tiles()` has exactly the tiles that every covering has, each once. `frozen_areas()` has the same tiles, and how it groups them is only tested.
- Each flip from `flips_to` succeeds in its turn. No sequence is shorter, and `distance_to` is its length. That it ends at the covering that you asked for is checked on every call.
- After `lay`, the covering has your tile. The flips that it returns can be played on the covering as it was, and leave it as it is now. No covering with that tile was fewer flips away, and of those that were equally near, you get the highest.
- `lay` fails only if no covering has your tile, and then changes nothing. The reason that it gives is true, and is `ImpossibleTile` only for two neighbors inside the region.
- A sample is labeled uniform only if the runs from every covering, the lowest and highest included, end at that one within the limit. It's labeled unmet only if the runs from those two are still apart at the limit, and then holds the lower run's covering.
- A limit that you give is the one that's used. If you give none, a region without holes is never unmet, and one in which a hole was found gets just the answer that the limit above would give. That holes are always found is checked on every call.
- A sweep tries a flip at every inner point and ring that can move, and each reads a random bit of its own. A shuffle draws new numbers for each sweep. Each sweep of a sample has its own stream of the seed, which is the same in every run. That all this makes samples uniform is Propp and Wilson's theorem, which isn't proved here. Nor is anything about the generator's quality, or how well a shuffle mixes.
- Any grid, cell, point, tile, flip or corner that's written by itself, as JSON or as bytes, reads back equal.

The claims are on the calls in tilings.stet, and proved.stet has those that take several calls.

## What's checked on every call
The proofs above rely on all of these checks. A mistake in the work that they check would panic, and not give a wrong answer.
- When a region is made, its layout and its lowest and highest heights are checked, and so is that no hole was missed.
- A region with holes is divided along the sides that no tile can cross. Those walls are checked, and it's proved that walls which pass rule out no covering.
- The search for a flip sequence is checked to have arrived.
- Before a region is refused with `no_covering`, its bottleneck is checked against your cells. It's proved that the one you're given has passed, and that this rules out every covering.
- Before a region is treated as having a hole, a cell is checked to be missing, with a chain of your cells around it. It's proved that no region without such a cell is treated that way.

## What's only tested
The tests compare the package with a search that lists all the coverings of small regions, with holes and without, on every side of the origin. They also run it on winding regions, on a few very large ones, and at the ends of the coordinates.
- Nothing panics on valid input, including the checks above. So it's only tested that every region that can be covered is accepted, and that flips reach every covering.
- Around holes, the flips are exactly the tight loops, have the names given below, and raise just their own piece's heights inside them. Seams run and jump as described.
- `lay` always ends. It gives the same flips whichever cell comes first, and names the same fault as `covering(tiles)`. Around holes, its choice between two equally near results is also the higher in `height_map()`.
- A design can be made again from its seed. Coverings, heights, samples, shuffles, flip sequences and bottlenecks are compared with recorded ones, on a diamond, a hexagon and some hundreds of small regions without holes. So are a few samples and a shuffle around holes.
- A sample gets a limit that you didn't give exactly when its region has a hole.
- The advice for floors that stall works on the four that slow/README.md measures. slow/mixing.stet tries it.
- Two coverings count as being of the same region exactly when their grids and cells are the same.
- Samples come out equally often on small regions, including all 1,444 coverings around one pillar. On larger ones, 150 separate rooms are independent of each other, and a diamond and a hexagon with over 160 inner points each have the means and variances that are known exactly.
- A record of your own that holds the package's values reads back equal, JSON has the names given above, and the bytes match recorded ones. A cell that's out of range, an unknown name and a missing field are each refused without a panic.
- White space in a picture is never a cell. That's tested on every Unicode character.
- The order of each list, `Flip.reversed`, the shapes and the outlines are right. So are a cell's color, corners and neighbors, which the claims take from the same functions as the code.

## Heights, rings and seams
A covering gives each corner a height, which is what makes one covering lower or higher than another. Going clockwise around a dark cell, the height rises by 1 along each side, except the one that the cell's tile lies across. A flip around a point changes only that point's height.

**Rings.** A loop is a closed chain of neighboring cells in which every second link is a tile. It's tight if no covering has a tile that leaves one of its cells on its inner side. A flip turns a tight loop, by laying tiles on its other links. A ring is a tight loop around a hole, and it's listed, made, reversed and counted like any other flip. A flip is named by the first grid point, in reading order, inside the line through its cells' centers. Flipping up raises its own piece's heights inside that line, by 4 on squares and 3 on triangles.

**Seams.** If a hole takes away more cells of one color than of the other, heights don't come back to where they began around it. Such a hole has a seam, where the cells above and below disagree about the side that they share. It starts at the hole's last corner in reading order, and runs straight to the right until it touches the outside or another hole. Each dark cell that the hole takes puts the cells below the seam 4 lower than those above on squares, or 3 on triangles, and each light one puts them that much higher. A hole where a seam ends adds that jump to its own, and has a seam unless the total is 0. Seams and their jumps are the same in every covering, and tiles may lie across them. `height_map()` lists a point on a seam once for each part that meets there, and `corners_of(cell)` gives the cell's own heights.

## How long it takes
A region of a million cells without holes is covered in about a second, and one with holes took from 1 to 35 seconds. A 300 by 300 floor with a hundred pillars is covered or refused in about 0.3 seconds.

The time for a sample depends on the shape, so pass `max_sweeps` if you can't wait. On an Aztec diamond it grows with about the square of the area: order 50 (5,100 cells) took 1 to 2 seconds, and order 100 (20,200 cells) took 15. On a long, thin hexagon it grows with the cube: `hexagon(1, 1, 5000)` (20,002 cells) took 4 to 9 minutes. A 40 by 30 floor with four pillars of 2 by 2 is sampled in about 0.01 seconds.

Laying a thousand random tiles on a shuffled 300 by 300 floor takes about 0.05 seconds in all. On a million cells, one takes 1 to 3 ms on average, and the slowest that was seen took 16.
