// Gives each item of a scatter its own square or hexagonal cell, keeping directions and neighbors
// recognizable.

pub module

import ./src/grids
import ./src/shapes

pub type Units = shapes.Units

pub type BadPicture = grids.BadPicture
pub type Cell = shapes.Cell
pub type Coordinate = shapes.Coordinate
pub type Grid = grids.Grid
pub type Point = shapes.Point
pub type Shape = shapes.Shape
pub type Span = grids.Span

// The distance between the centers of two cells that are side by side, in a Point's units.
pub const cell_width = shapes.cell_width
