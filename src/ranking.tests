import ./extremes
import ./helpers { divided }

test "the check accepts only a real ranking" {
  ring = divided("###\n#.#\n###")
  bounds = extremes.from_base(ring)

  // The first node is the hole's border, and the second is the outer one.
  expect check(ring, bounds.lowest, [0, 1]) and check(ring, bounds.highest, [1, 0])
  expect not check(ring, bounds.lowest, [1, 0]) and not check(ring, bounds.highest, [0, 1])
  expect not check(ring, bounds.lowest, [0, 0])
}
