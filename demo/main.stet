// Prints an SVG picture of a uniformly random floor. Tiles are colored by the way that they face,
// and those that all coverings share are gray.
import markup
import shapes
import tilings { Cell, Grid, Point, Region, Tile }

const usage: LogLine = "usage: demo diamond|square|hexagon|house SIZE SEED"

const colors: List<Text> = ["#e9b44c", "#c8553d", "#3d7ea6", "#588157"]

fn plan(name: Str, size: Size) -> (Grid, List<Cell>)? {
  match name {
    "diamond" => (:squares, shapes.aztec_diamond(size))
    "square" => (:squares, shapes.rectangle(size, size))
    "hexagon" => (:triangles, shapes.hexagon(size, size, size))
    "house" => (:squares, house(size))
    else => none
  }
}

// Two square rooms, and a corridor that can only be covered in one way.
fn house(size: Size) -> List<Cell> {
  wall = "#".repeat(size)
  shapes.drawn("{wall}....{wall}\n".repeat(size - 1) + "{wall}####{wall}")
}

// A square's side is 20 units long, and so, nearly, is a triangle's.
fn position(grid: Grid, point: Point) -> (Int, Int) {
  if grid is :squares { (20 * point.x, 20 * point.y) } else { (10 * point.x, 17 * point.y) }
}

fn color(tile: Tile) -> Text {
  if tile.light.x > tile.dark.x { return colors[0] }
  if tile.light.x < tile.dark.x { return colors[1] }
  if tile.light.y > tile.dark.y { colors[2] } else { colors[3] }
}

fn picture(region: Region, tiles: [Tile]) -> Html {
  frozen = Set.of(region.frozen_tiles())
  var polygons = List<Html>(), width = 0, height = 0
  for tile in tiles {
    var points = List<Text>()
    for point in region.grid().outline(tile) {
      (x, y) = position(region.grid(), point)
      (width, height) = (max(width, x), max(height, y))
      points.push("{x},{y}")
    }

    fill = if frozen.has(tile) { "#b8b8b8" } else { color(tile) }
    polygons.push("<polygon points='{points.join(" ")}' fill='{fill}'/>")
  }

  """
    <svg xmlns="http://www.w3.org/2000/svg" viewBox="-2 -2 {width + 4} {height + 4}">
    <g stroke="#2b2118" stroke-linejoin="round">{polygons}</g>
    </svg>
    """
}

fn main() -> u8 {
  [name, size_text, seed_text] = Env.args() else return refuse(usage)
  size = size_text.to_int() else return refuse(usage)
  seed = seed_text.to_u64() else return refuse(usage)
  if not 1 <= size <= 1000 { return refuse("SIZE has to be from 1 to 1000") }
  (grid, cells) = plan(name, size) else return refuse(usage)

  region = Region(grid, cells) catch refusal { return refuse("{refusal}") }
  :uniform(floor) = region.sample(seed) else panic("a floor without holes has no limit")
  Console.print(picture(region, floor.tiles()).xml())
  0
}

fn refuse(reason: LogLine) -> u8 {
  Log.line(reason)
  1
}
