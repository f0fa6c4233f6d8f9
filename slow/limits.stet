// Samples floors whose runs take millions of sweeps to meet, with limits and without.
import shapes
import tilings { Region, Sample }
import ../test/helpers { verify }
import ../test/stalling

// Returns a sample's label, and how many flips it is from the lowest covering.
fn summary(region: Region, sample: Sample) -> Text {
  match sample {
    :uniform(covering) => "uniform at {region.lowest().distance_to(covering)}"
    :unmet(covering) => "unmet at {region.lowest().distance_to(covering)}"
  }
}

// Checks that seed 1, given no limit, gives up just as it does with this one.
fn verify_gives_up(floor: Str, region: Region, limit: Size, flips: Size) {
  sample = region.sample(1)
  verify("{floor}: unmet when no limit is given", summary(region, sample) == "unmet at {flips}")
  verify("{floor}: the same with a limit of {limit}", region.sample(1, limit) == sample)
}

fn main() {
  panels = stalling.panels(28)
  verify_gives_up("49 panels", panels, limit: 1_700_680, flips: 334)
  verify("a higher limit is kept", summary(panels, panels.sample(1, 5_000_000)) == "uniform at 334")

  verify_gives_up("64 panels", stalling.panels(32), limit: 1_302_083, flips: 530)
  verify_gives_up("400 insets", stalling.insets(), limit: 1_000_000, flips: 7082)
  verify_gives_up("a thin wall", stalling.thin_wall(), limit: 1_000_000, flips: 2355)

  frame = stalling.cored_square(24, 18)
  verify("a frame gets over a million sweeps", summary(frame, frame.sample(8)) == "uniform at 167")
  verify("a lower limit is kept", summary(frame, frame.sample(8, 1_000_000)) == "unmet at 93")

  // With most seeds, these runs meet within a million sweeps, but not with this one.
  row = Region(:triangles, shapes.hexagon(1, 1, 2000))
  verify(
    "a floor without holes has no limit",
    row.sample(5, 1_000_000) is :unmet(_) and row.sample(5) is :uniform(_),
  )
}
