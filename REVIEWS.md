# Reviews

## 2027-01-08, after "Lay one tile by hand"
I found one bug, in how long a sample takes. No call panicked, broke a covering or labeled a sample wrongly.

### Bug: some floors whose holes are all single cells can't be sampled in minutes, and don't mix
**Input.** A floor of 3 by 3 panels, each with its middle cell cut out for an inset:

    cells = shapes.rectangle(60, 60).filter(cell => cell.x % 3 != 1 or cell.y % 3 != 1)
    Region(:squares, cells).sample(1)

**Right answer.** A uniform sample within seconds. The floor has only 3,200 cells. It takes 0.2 seconds without its holes, and so does a 62 by 62 floor with the same 400 holes one cell further in. The ticket "Floors with pillars" accepts slow samples and poor shuffles only around a large hole. README.md blames only large holes too, and its table shows small ones as costing nothing, so this user has no reason to pass `max_sweeps`.

**What it did.** With seeds 1 and 2, it hadn't returned when I stopped it after 9 minutes. With a limit of a million sweeps, seeds 1 to 3 were all unmet, after 31 seconds each. The same pattern took 1 to 2 seconds at 30 by 30, 260 at 42 by 42 (seed 2), and 340 at 48 by 48 (seed 1). A 60 by 60 floor without the cells whose x and y are both 3 modulo 5 took 2 to 10.

A shuffle of the floor stays on the side where it started, and nothing says so. The lowest and highest are 16,380 flips apart, and by symmetry a fair covering is on average 8,190 from each. After 100,000 sweeps, ten shuffles of the lowest were all 7,105 to 7,171 flips from the lowest, and ten of the highest were all 9,166 to 9,356 from it. A million sweeps did no better.

### Known gaps, for the owner to decide
- **A thin partition wall counts as a large hole,** though README.md only measures square ones. On a 40 by 30 floor, a wall of 20 by 1 in the middle took 1 to 2 seconds to sample. With one of 30 by 1, three seeds were all unmet at a million sweeps, and shuffles of 100,000 sweeps from the lowest and the highest ended with its ring at different heights.
- **A sample has no limit by default,** and README.md's first example passes none. So on such floors it seems to hang. A 14 by 14 hole in 60 by 60 was unmet at a million sweeps, as README.md says, and `hexagon(1, 1, 2000)`, which has no hole, took 16 seconds.
- **`lay` refuses a tile that no covering has,** though its ticket says that any two neighbors will do. Between two 4 by 4 rooms joined by a passage of two cells, the tile across a room's threshold fails with `ImpossibleTile`. I see no other answer that covers every cell once. It's the open question in NOTES.md.

### What I tried
- I compared the package with a separate model on about 10,000 random regions of both grids, with holes, pinches, nested rings and islands, some at the ends of the coordinates. That covered bottlenecks, frozen tiles and areas, height maps, where seams run and how far they jump, each flip's name, tightness and effect, and distances.
- On the 7,000 of those whose coverings could be listed, I laid every tile in both orders from up to three starts. That's over a million requests, with 2,800 ties. Samples were evenly spread on the 4,600 that had 2 to 40 coverings.
- I timed 21 shapes of up to a million cells, including winding corridors, 250 nested rings and thousands of pillars. The slowest was covered in 25 seconds, and the slowest `lay` took 38 ms. I also timed samples on about 50 floors.
- I tried the empty region, tiles on one cell or on far-apart cells, every hexagon with sides from 0 to 5, the demo's arguments, and both of README.md's examples from a new project.

## 2027-01-08, a second look
I found no wrong answer and no panic. The slow samples above also happen on smaller floors of another kind, so a fix should be tried on both.

### Bug: a 32 by 32 floor with 2 by 2 holes takes minutes to sample, and such floors don't mix
**Input.** A floor of 4 by 4 panels, each with its middle four cells cut out. Unlike the floor above, it has no seams.

    cells = shapes.rectangle(32, 32).filter(cell => cell.x % 4 is 0 | 3 or cell.y % 4 is 0 | 3)
    Region(:squares, cells).sample(1)

**Right answer.** A uniform sample within seconds. The floor has only 768 cells. It takes 0.01 seconds without its holes, and so does a 34 by 34 floor with the same holes one cell further in. The ticket "Floors with pillars" accepts slow samples only around a large hole, and README.md's table shows a 2 by 2 hole as costing nothing.

**What it did.** Seed 1 took 410 seconds, and seed 2 hadn't returned when I stopped it after 9 minutes. Seeds 1 to 5 were all unmet at a million sweeps. The same pattern took 1 to 2 seconds at 24 by 24, and 10 to 19 at 28 by 28. At 40 by 40, seed 1 hadn't returned after 9 minutes. Wider spacing doesn't always help: 58 by 58, with a hundred such pillars 6 apart from (1, 1) on, was unmet at 300,000 sweeps with both seeds that I tried.

At 40 by 40, the lowest and highest are 2,850 flips apart, and by symmetry a fair covering is on average 1,425 from each. After a million sweeps, ten shuffles of the lowest were all 1,054 to 1,118 flips from the lowest, and ten of the highest were all 1,716 to 1,807 from it.

### For the owner to decide
- **A tab in a picture is a cell.** `shapes.drawn("\t####\n\t####")` has 10 cells and not 8, and that larger room is accepted and covered with no warning. The same goes for tabs at the ends of lines, no-break spaces, and `·` used as a dot. The comment in shapes.stet says that only a space or a dot is a gap, but README.md doesn't.
- **Tiles and flips can't be saved as they are.** A caller's record that holds a `Tile`, a `Cell` or a `Flip` doesn't compile with `is Json`, and the caller can't add that line for the package's types. Copying the coordinates to Ints and back works, and gives the same covering.
- **README.md measures large holes only on squares.** On triangles, `hexagon(24, 24, 24)` less a central hexagon with sides of 6 was unmet at 300,000 sweeps with both seeds. With sides of 4, it took under a second.

### What I tried
- I ran 20,000 random regions of both grids, of 300 cells on average, through today's package and the one from before `lay`. The 14,000 without holes also went through the one from before holes. Coverings, heights, flips, shuffles, samples, routes, frozen areas and bottlenecks were all identical, and a separate matching agreed with every refusal. On five larger floors the times were about the same too, except that a hexagon's sample is about 30% slower than before holes.
- I compared how often each tile comes up with its exact probability, on six floors that have from 10^9 to 10^42 coverings, five of them with holes. Each had three runs of 20,000 samples, with seeds that were 1, 2^32 and 2^49 apart. I saw no bias, and no likeness between the samples of neighboring seeds.
- I timed about 30 more shapes of up to a million cells, such as cored hexagons, diamonds with scattered holes, and floors whose dark holes are all on one side. The slowest was refused in 41 seconds, with four running at once. I also timed samples on over 200 floors with holes.
- From a new project, I sampled one region on several threads at once, saved a covering and undid a `lay` on the restored one, and ran all that as JavaScript too, up to the ends of the coordinates. The answers were the same.
