import ./shapes
import ./tests/helpers/floors
import ./tests/helpers/model

test "only a region with holes gets a limit that wasn't given" (
  kind: Grid,
  seed: u64,
  given: Size,
) {
  cells = floors.each_floor(kind, seed)
  region = Region(kind, cells + cells)
  expect region.sweep_limit(given) == given
  if model.enclosed(kind, cells).is_empty() {
    expect region.sweep_limit(none) is none
  } else {
    expect region.sweep_limit(none) == 1_000_000_000 / cells.size
  }
}

test "that limit is rounded down, and is never under a million" {
  (count, limit) = each((588, 1_700_680), (768, 1_302_083), (998, 1_002_004), (1002, 1_000_000))
  region = Region(:squares, shapes.drawn("###\n#.#\n###\n\n" + "#".repeat(count - 8)))
  expect region.sweep_limit(none) == limit
}
