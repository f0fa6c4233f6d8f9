# tilings

A Stet package that covers a region of squares with dominoes, or a region of triangles with lozenges. It finds the lowest and highest coverings, their height maps and the tiles that all coverings share. It also shuffles a covering by flips, finds a shortest flip sequence between two, and draws exactly uniform samples.

Add it to your project with `stet add PATH/TO/THIS/FOLDER floors/tilings`.

```stet
import random
import floors/tilings { Region }
import floors/tilings/shapes

fn main() {
  // This fails if the region has a hole, or can't be covered.
  region = Region(:squares, shapes.drawn("""
    ########
    ####..##
    ####....
    """))

  for tile in region.frozen_tiles() {
    Console.print("every covering joins {tile.dark} and {tile.light}")
  }

  // Without a limit on sweeps, a sample is always uniform.
  seed = Random.bytes(8).load_le64(0)
  :uniform(floor) = region.sample(seed) else panic("there was no limit")

  var other = copy floor, rng = random.new(7)
  other.shuffle(edit rng, sweeps: 20)
  for flip in other.flips_to(floor) {
    other.flip(flip)
    Console.print("flip {flip.direction.name} at {flip.at}")
  }

  Console.print("back where it started: {other == floor}")
}
```

The demo draws a random `diamond`, `square`, `hexagon` or `house`, given a size and a seed:

    stet build demo/main.stet -o tmp/demo
    tmp/demo hexagon 30 1 > tmp/floor.svg

## Cells and heights
On both grids, a `Cell` is a column x and a row y, with y growing downward. It's dark if x + y is even. A dark triangle points up, and a light one down. `shapes` lists the cells of a `rectangle`, an `aztec_diamond`, a `hexagon`, or a picture that you've `drawn`. A region may be in several pieces, and may be pinched at corners.

Each corner has a height. Going clockwise around a dark cell, it rises by 1 along each side, except the one that the cell's tile lies across. A flip turns the two dominoes or three lozenges around a point, and changes only that point's height.

| Call | What it returns or does |
|-|-|
| `Region(grid, cells)` | Fails with `has_hole`, or with `no_covering` and a bottleneck: some cells that outnumber all their neighbors |
| `region.lowest()`, `highest()` | The two extreme coverings |
| `region.frozen_tiles()`, `frozen_areas()` | The tiles that all coverings share, as one list or in patches |
| `region.sample(seed, max_sweeps)` | `:uniform(covering)`, or `:unmet(covering)` if the optional limit came first |
| `region.covering(tiles)` | A covering of your own design |
| `covering.tiles()`, `tile_at(cell)` | Its tiles |
| `covering.height_map()`, `corners_of(cell)` | Its heights |
| `covering.flips()`, `flip(flip)` | Lists the possible flips, and makes one |
| `covering.lifted_by(flip)` | The tiles that a possible flip would lift |
| `covering.shuffle(edit rng, sweeps)` | Tries a random flip at each inner point, that many times |
| `covering.flips_to(goal)`, `distance_to(goal)` | A shortest flip sequence, and its length |
| `grid.outline(tile)`, `corners(cell)` | Points for drawing. `outline` panics if the tile's cells aren't neighbors |

After an unmet sample, try the **same** seed with a higher limit. Keeping only the seeds that were quick favors some coverings. A sample is as uniform as the numbers behind it, which come from a 64-bit seed and the generator in `random`.

A region of a million cells is covered in about a second. The time for an exact sample depends on the shape. On an Aztec diamond it grows with about the square of the area: order 50 (5,100 cells) took 1 to 2 seconds, and order 100 (20,200 cells) took 15. On a long, thin hexagon it grows with the cube: `hexagon(1, 1, 5000)` (20,002 cells) took 4 to 9 minutes. Pass `max_sweeps` if you can't wait.

## What's proved
These hold for every call that returns. None says that a call won't panic, or that a sample's runs will ever meet. "Every covering" means every way of laying tiles on the region: it's proved that each has exactly one `Covering`, which is Thurston's theorem.
- The `tiles()` of any covering cover each of the region's cells exactly once, and each tile is two neighbors inside it. That stays so after any flip or shuffle. `tile_at` returns the one on your cell.
- `covering(tiles)` accepts your tiles exactly when they cover the region, and returns a covering of just those tiles. If it refuses them, the tile or cell that it names has the fault that it says.
- A flip succeeds exactly when `flips()` lists it, which is when it's at an inner point whose height can move that way and leave a covering. It moves that height and no other, and keeps every tile that doesn't touch the point. A flip that fails changes nothing.
- Every covering's heights lie between the lowest's and the highest's. That's about the heights that are stored, and how `height_map` and `corners_of` list them is only tested.
- `frozen_tiles()` has exactly the tiles that every covering has, each once. `frozen_areas()` has the same tiles, and how it groups them is only tested.
- Each flip from `flips_to` succeeds in its turn, and the last leaves the covering that you asked for. No sequence is shorter, and `distance_to` is its length. That the search gets that far is checked on every call.
- A sample is labeled uniform only if the seed's last sweeps, no more of them than your limit, lead from every covering to that one, the lowest and highest included. It's labeled unmet only if those two are still apart at your limit, and then holds the lower run's covering.
- A sweep tries a flip at every inner point, and each point reads a random bit of its own. A shuffle draws new numbers for each sweep. Each sweep of a sample has its own stream of the seed, which is the same in every run. That all this makes samples uniform is Propp and Wilson's theorem, which isn't proved here, and nor is anything about the generator's quality.

The claims are on the calls in tilings.stet, and proved.stet has two that take several calls.

## What's checked on every call
A mistake in these would panic, and not give a wrong answer. The proofs above rely on the first two.
- When a region is made, its layout and its lowest and highest heights are checked, and it's checked in a second way to have no hole.
- The search for a flip sequence is checked to have arrived.
- Before a region is refused with `no_covering`, its bottleneck is checked against your cells. It's proved that the one you're given has passed, and that this rules out every covering.
- Before a region is refused with `has_hole`, the cell that it names is checked to be missing, with a ring of your cells around it. It's proved that no region without such a cell gets that refusal.

## What's only tested
The tests compare the package with a search that lists all the coverings of small regions, on every side of the origin. They also run it on winding regions, on a few very large ones, and at the ends of the coordinates.
- Nothing panics on valid input, including the checks above. So it's only tested that every region that can be covered, and has no hole, is accepted, and that flips reach every covering.
- Two coverings count as being of the same region exactly when their grids and cells are the same.
- Samples come out equally often on small regions. On larger ones, 150 separate rooms are independent of each other, and a diamond and a hexagon with over 160 inner points each have the means and variances that are known exactly.
- The order of each list, `Flip.reversed`, the shapes and the outlines are right. So are a cell's color, corners and neighbors, which the claims take from the same functions as the code.
