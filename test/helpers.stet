// Helpers for the scripts here and in slow/. A script can't import a .tests file, so what it shares
// with tests/ is here too.
import tilings { Covering, Region }

pub fn verify(what: Str, is_right: Bool) {
  if not is_right { panic("wrong: {what}") }
  Console.print("right: {what}")
}

// Returns a seed's sample, for a region whose runs are sure to meet.
pub fn uniform_sample(region: Region, seed: u64) -> Covering {
  :uniform(covering) = region.sample(seed) else panic("the runs for seed {seed} didn't meet")
  covering
}
