// Tries README.md's advice on floors that stall, and prints the distances that it quotes.
import random { Rng }
import shapes
import tilings { Covering, Region }
import ../test/helpers { verify }
import ../test/stalling

// README.md has copies of this function and the next.
fn unmet_of_ten(region: Region, sweeps: Size) -> Int {
  List.filled_by(10, seed => region.sample(u64(seed), sweeps)).count(each => each is :unmet(_))
}

fn varied_design(region: Region, edit rng: Rng) -> Covering {
  var design = region.lowest()
  route = design.flips_to(region.highest())
  for flip in route[..rng.below(route.size + 1)] { design.flip(flip) }
  design.shuffle(edit rng, sweeps: 10_000)
  design
}

// Returns how many flips each of five long shuffles ends from the lowest covering, in order.
fn shuffles(region: Region, start: Covering) -> List<Size> {
  distances = List.filled_by(5, seed => {
    var covering = copy start, rng = random.new(u64(seed + 1))
    covering.shuffle(edit rng, 100_000)
    region.lowest().distance_to(covering)
  })

  distances.sorted()
}

fn try_advice(floor: Str, region: Region) {
  (low, high) = (shuffles(region, region.lowest()), shuffles(region, region.highest()))
  var rng = random.new(1)
  designs = List.filled_by(20, _ => varied_design(region, edit rng))
  varied = designs.map(design => region.lowest().distance_to(design)).sorted()
  span = region.lowest().distance_to(region.highest())
  Console.print("{floor}: {span} flips, lowest to {low}, highest to {high}, designs at {varied}")

  unmet = (unmet_of_ten(region, 10_000), unmet_of_ten(region, 100_000))
  verify("{floor}: its unmet samples show that it stalls", unmet == (10, 10))
  verify("{floor}: the designs all differ", Set.of(designs.map(each => each.tiles())).size == 20)
  verify("{floor}: they're on both sides", 5 <= varied.count(flips => 2 * flips < span) <= 15)
}

fn main() {
  try_advice("64 panels", stalling.panels(32))
  try_advice("400 insets", stalling.insets())
  try_advice("a thin wall", stalling.thin_wall())
  try_advice("a cored hexagon", stalling.cored_hexagon(24, 8))

  rimmed = shapes.rectangle(34, 34).filter(cell => cell.x % 4 < 2 or cell.y % 4 < 2)
  verify("64 panels with a rim don't stall", unmet_of_ten(Region(:squares, rimmed), 10_000) == 0)

  plain = Region(:squares, shapes.rectangle(120, 120))
  unmet = (unmet_of_ten(plain, 10_000), unmet_of_ten(plain, 100_000))
  verify("a plain floor only needs more sweeps", unmet == (10, 0))
}
