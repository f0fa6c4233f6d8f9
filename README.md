# tilings

A Stet package that covers a region of squares with dominoes, or a region of triangles with lozenges. It finds the lowest and highest coverings, their height maps and the tiles that all coverings share. It also shuffles a covering by flips, finds a shortest flip sequence between two, and draws exactly uniform samples.

Add it to your project with `stet add PATH/TO/THIS/FOLDER floors/tilings`.

```stet
import random
import floors/tilings { Region }
import floors/tilings/shapes

fn main() {
  // This fails if the region has a hole, or can't be covered.
  region = Region(:squares, shapes.drawn("""
    ########
    ####..##
    ####....
    """))

  for tile in region.frozen_tiles() {
    Console.print("every covering joins {tile.dark} and {tile.light}")
  }

  // Without a limit on sweeps, a sample is always uniform.
  seed = Random.bytes(8).load_le64(0)
  :uniform(floor) = region.sample(seed) else panic("there was no limit")

  var other = copy floor, rng = random.new(7)
  other.shuffle(edit rng, sweeps: 20)
  for flip in other.flips_to(floor) {
    other.flip(flip)
    Console.print("flip {flip.direction.name} at {flip.at}")
  }

  Console.print("back where it started: {other == floor}")
}
```

The demo draws a random `diamond`, `square`, `hexagon` or `house`, given a size and a seed:

    stet build demo/main.stet -o tmp/demo
    tmp/demo hexagon 30 1 > tmp/floor.svg

## Cells and heights
On both grids, a `Cell` is a column x and a row y, with y growing downward. It's dark if x + y is even. A dark triangle points up, and a light one down. `shapes` lists the cells of a `rectangle`, an `aztec_diamond`, a `hexagon`, or a picture that you've `drawn`. A region may be in several pieces, and may be pinched at corners.

Each corner has a height. Going clockwise around a dark cell, it rises by 1 along each side, except the one that the cell's tile lies across. A flip turns the two dominoes or three lozenges around a point, and changes only that point's height.

| Call | What it returns or does |
|-|-|
| `Region(grid, cells)` | Fails with `has_hole`, or with `no_covering` and a bottleneck: some cells that outnumber all their neighbors |
| `region.lowest()`, `highest()` | The two extreme coverings |
| `region.frozen_tiles()`, `frozen_areas()` | The tiles that all coverings share, as one list or in patches |
| `region.sample(seed, max_sweeps)` | `:uniform(covering)`, or `:unmet(covering)` if the optional limit came first |
| `region.covering(tiles)` | A covering of your own design |
| `covering.tiles()`, `tile_at(cell)` | Its tiles |
| `covering.height_map()`, `corners_of(cell)` | Its heights |
| `covering.flips()`, `flip(flip)` | Lists the possible flips, and makes one |
| `covering.shuffle(edit rng, sweeps)` | Tries a random flip at each inner point, that many times |
| `covering.flips_to(goal)`, `distance_to(goal)` | A shortest flip sequence, and its length |
| `grid.outline(tile)`, `corners(cell)` | Points for drawing |

After an unmet sample, try the **same** seed with a higher limit. Keeping only the seeds that were quick favors some coverings. A sample is as uniform as the numbers behind it, which come from a 64-bit seed and the generator in `random`.

A region of a million cells is covered in about a second. Exact sampling grows with about the square of the area: an Aztec diamond of order 50 (5,100 cells) took 1 to 2 seconds, and one of order 100 took 15.

## What's proved
These hold for every call that returns.
- The `tiles()` of any covering cover each of the region's cells exactly once, and each tile is two neighbors inside it. That stays so after any flip or shuffle, and a flip that fails changes nothing.
- Every covering's heights lie between the lowest's and the highest's.
- A sample is labeled uniform only if the seed's last sweeps lead from every covering to that one, the lowest and highest included. It's labeled unmet only if those two are still apart at your limit.
- Each of the `frozen_tiles()` is in every covering.

"Every covering" there means every valid height map with the region's border. That each way of laying tiles has such a map is a theorem of Thurston's, and is only tested here.

## What's checked on every call
A mistake in these would panic, and not give a wrong answer. The proofs above rely on the first two.
- When a region is made, its layout and its lowest and highest heights are checked.
- The heights that are worked out from your own tiles are checked to be a covering's.
- Before a region is refused with `no_covering`, its bottleneck is checked against your cells. It's proved that one that passes rules out every covering.
- A flip sequence is played as it's found, and checked to arrive.

## What's only tested
The tests compare the package with a search that lists all the coverings of small regions, and run it on a few large ones.
- `has_hole` is reported exactly for regions with holes, and the checks above never panic.
- No frozen tile is missed, and the areas are grouped rightly.
- Flips reach every covering. Flip sequences can be played back, and are shortest.
- Samples come out equally often. That coupling from the past is uniform is Propp and Wilson's theorem.
- `covering(tiles)` keeps your tiles, and `tile_at`, the listed heights and flips, the shapes, the outlines and which cells count as neighbors are right.
