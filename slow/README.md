# Measurements of floors that stall
These are the numbers behind [the advice on floors that stall](../README.md#floors-that-stall), which explains `unmet_of_ten` and `varied_design`. mixing.stet tries that advice, and limits.stet lets samples run out of sweeps. Each takes some minutes, so the gate doesn't run them.

The table shows how many flips from the lowest covering five shuffles of 100,000 sweeps ended. Well-mixed ones would be alike, wherever they started. On each of these floors, samples with seeds 1 to 3 and no limit given were all unmet, after 11 to 66 seconds. `unmet_of_ten` returned ten at both 10,000 and 100,000 sweeps.

| Floor | Shuffles of the lowest | Shuffles of the highest | The highest itself |
|-|-|-|-|
| 32 by 32, in panels of 4 by 4 that each lack their middle 2 by 2 | 506 to 563 | 923 to 978 | 1,480 |
| 60 by 60, in panels of 3 by 3 that each lack their middle cell | 7,116 to 7,171 | 9,166 to 9,348 | 16,380 |
| 40 by 30, less a wall from (5, 15) to (34, 15) | 2,231 to 2,460 | 2,700 to 3,013 | 5,315 |
| On triangles, a hexagon with sides of 24, less a middle one with sides of 8 | 3,610 to 4,361 | 6,153 to 6,358 | 9,856 |

On each of the four, twenty designs from `varied_design` were all different, and fell on both sides: 5, 11, 8 and 14 of them were nearer the lowest than the highest. With one more row of cells all around, the first floor is sampled in 0.01 seconds. Its pattern at 28 by 28 is unmet with seed 1, and uniform with that seed and a limit of 5,000,000.

These are the times for a sample of a 60 by 60 floor with just one square hole, in its middle, over five seeds:

| Hole | Seconds |
|-|-|
| None, or 2 by 2 | 0.2 to 0.3 |
| 6 by 6, or 8 by 8 | 0.3 to 0.6 |
| 10 by 10 | 1 to 39 |
| 12 by 12 | 5 to 20 |
| 14 by 14, 20 by 20 or 30 by 30 | All five were unmet, after 28 to 38 |
