// Covers a region of squares with dominoes, or a region of triangles with lozenges.

pub module

import ./src/grid

pub type Grid = grid.Grid
pub type Coordinate = grid.Coordinate
pub type Cell = grid.Cell
pub type Point = grid.Point
pub type Tile = grid.Tile
