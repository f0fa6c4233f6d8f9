import ../shapes
import ./grid { Grid }

test "every face gets a partner, or else there's a real bottleneck" {
  grid = each(Grid.all)
  box = if grid is :squares { shapes.rectangle(8, 3) } else { shapes.hexagon(2, 2, 2) }
  for first in box {
    for second in box {
      cells = box.filter(cell => cell != first and cell != second)
      mesh = Mesh(grid, cells)
      partners = find(mesh) catch reason {
        expect reason.is_real(grid, cells)
        continue
      }

      for face, other in partners {
        expect partners[other] == face and grid.touches(cells[face], cells[other])
      }
    }
  }
}
