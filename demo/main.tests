test "the house's corridor is gray, and its rooms aren't" {
  region = Region(:squares, house(2))
  svg = picture(region, region.lowest().tiles()).xml()
  expect svg.count("<polygon") == 6 and svg.count("#b8b8b8") == 2
  expect svg.contains(`points='60,20 80,20 80,40 60,40 40,40 40,20' fill='#b8b8b8'`)
}
