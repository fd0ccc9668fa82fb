// A grid as the evening sees it, and how evenly spread spots would lie on it.
import ./bounds { Place }
import ./grids { Footprint }
import ./measures { breadth }
import ./shapes { cell_width }

// The centers of the cells are in a Point's units, and are measured without the grid's margin.
pub data Field { centers: List<Place>, footprint: Footprint }

// How far apart evenly spread spots are.
pub fn Field.spacing(self, spot_count: Size) -> F64 {
  F64(cell_width) * (F64(@centers.size) / F64(spot_count)).sqrt()
}

// How many evenly spread spots fit across the grid.
pub fn Field.depth(self, spot_count: Size, across: Place) -> F64 {
  2.0 * @breadth_of_cells(across) / @spacing(spot_count)
}

// A cell has a breadth of its own, even where the centers are all in one row.
pub fn Field.breadth_of_cells(self, direction: Place) -> F64 {
  max(breadth(@centers, direction), F64(cell_width) / 2.0)
}
