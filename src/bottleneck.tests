import ../shapes

test "the check accepts only a real bottleneck" {
  tee = shapes.drawn("###\n.#.")
  arms = shapes.drawn("#.#")
  middle = shapes.drawn(".#.")
  expect Bottleneck { cells: arms, neighbors: middle }.is_real(:squares, tee)

  // These have a neighbor that's left out, enough neighbors, a repeat, and a cell from outside.
  expect not Bottleneck { cells: arms, neighbors: [] }.is_real(:squares, tee)
  expect not Bottleneck { cells: [arms[0]], neighbors: middle }.is_real(:squares, tee)
  expect not Bottleneck { cells: [arms[0], arms[0]], neighbors: middle }.is_real(:squares, tee)
  expect not Bottleneck { cells: arms, neighbors: middle }.is_real(:squares, shapes.drawn("##"))
}
