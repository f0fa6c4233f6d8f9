// Covers a region of squares with dominoes, or a region of triangles with lozenges.

pub module

import ./src/border
import ./src/bottleneck
import ./src/extremes
import ./src/grid
import ./src/heights
import ./src/mesh { Mesh }

pub type Grid = grid.Grid
pub type Coordinate = grid.Coordinate
pub type Cell = grid.Cell
pub type Point = grid.Point
pub type Tile = grid.Tile
pub type Bottleneck = bottleneck.Bottleneck

// has_hole names a missing cell that the region surrounds. It says nothing of whether the region
// can be covered, but flips might not lead from each of its coverings to every other.
pub type Refusal = no_covering(Bottleneck) | has_hole(Cell)

Refusal is Shown {
  fn text(self) -> Text {
    match self {
      :no_covering(reason) => {
        cells = reason.cells.size.with_noun("cell", "cells")
        neighbors = reason.neighbors.size.with_noun("neighbor", "neighbors")
        place = reason.cells.first().map(cell => " starting at {cell}") else ""
        "the region can't be covered: it has {neighbors} for {cells} of one color{place}"
      }
      :has_hole(cell) => "the region has a hole at {cell}"
    }
  }
}

// A set of cells that has no holes, and has at least one covering.
pub type Region { mesh: Frozen<Mesh>, bounds: extremes.Extremes }

// One way to cover a region. It shares the region's layout, so a copy only costs its heights.
pub type Covering { mesh: Frozen<Mesh>, heights: List<Int> }

// The cells may come in any order, and one that's repeated counts once. They may form several
// pieces, and may touch at corners.
pub fn Region.new(grid: Grid, cells: [Cell]) -> Region fails Refusal {
  mesh = Mesh(grid, cells)
  border_heights = border.heights(mesh) catch hole { fail Refusal.has_hole(hole.cell) }
  bounds = extremes.find(mesh, border_heights) catch reason {
    if not reason.is_real(grid, cells) { panic("the bottleneck that was found isn't one") }
    fail Refusal.no_covering(reason)
  }

  Region { mesh: Frozen.of(mesh), bounds }
}

pub fn Region.grid(self) -> Grid { @mesh.grid }

// Returns the cells in reading order.
pub fn Region.cells(self) -> List<Cell> { @mesh.faces.map(face => face.cell) }

// Returns the covering that no other is below at any point.
pub fn Region.lowest(self) -> Covering { Covering { mesh: @mesh, heights: @bounds.lowest } }

// Returns the covering that no other is above at any point.
pub fn Region.highest(self) -> Covering { Covering { mesh: @mesh, heights: @bounds.highest } }

// Returns the tiles, in the reading order of their dark cells.
pub fn Covering.tiles(self) -> List<Tile> { heights.tiles(@mesh, @heights) }

// Returns the tile that covers a cell, or none if the cell is outside the region.
pub fn Covering.tile_at(self, cell: Cell) -> Tile? {
  heights.tile_on(@mesh, @heights, try @mesh.face_at(cell))
}
