import system { FakeEnv, FakeLog, FakeStdout }

test "the house's corridor is gray, and its rooms aren't" {
  region = Region(:squares, house(2))
  svg = picture(region, region.lowest().tiles()).xml()
  expect svg.count("<polygon") == 6 and svg.count("#b8b8b8") == 2
  expect svg.contains(`points='60,20 80,20 80,40 60,40 40,40 40,20' fill='#b8b8b8'`)
}

fn run_demo(arguments: List<Text>) -> (u8, Text) {
  var stdout = FakeStdout.new()
  env = FakeEnv { arguments, trusts_arguments: true }
  code = with Console = edit stdout, Log = FakeLog.new(), Env = env { main() }
  (code, stdout.out.utf8_lossy())
}

test "each shape is drawn with the right number of tiles" {
  (name, tiles) = each(("diamond", 20), ("square", 8), ("hexagon", 48), ("house", 18))
  (code, svg) = run_demo([name, "4", "1"])
  expect code == 0 and svg.count("<polygon") == tiles
}

test "bad arguments and an odd square draw nothing" {
  expect run_demo([]) == (1, "")
  (name, size) = each(("circle", "4"), ("square", "0"), ("square", "x"), ("square", "3"))
  expect run_demo([name, size, "1"]) == (1, "")
}
