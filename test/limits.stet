// Lets one sample run out of sweeps. slow/limits.stet has the floors on which that takes longer.
import shapes
import tilings { Cell, Region }
import ./helpers { verify }
import ./stalling

// The strip is frozen, so it lowers the limit without making a sweep longer. There are 972 cells.
fn main() {
  strip = shapes.rectangle(720, 1).map(cell => Cell { ..cell, y: -2 })
  region = Region(:squares, stalling.cored_square(24, 18).cells() + strip)
  sample = region.sample(8)
  verify("a stalled sample is unmet when no limit is given", sample is :unmet(_))
  verify("it's the same with a limit of 1,028,806", region.sample(8, 1_028_806) == sample)
}
