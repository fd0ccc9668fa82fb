// What it means to place items on a grid. A placement is a list with a cell for each item.
import ./geometry { center_of, squared_gap }
import ./grids { Grid }
import ./shapes { Cell, Point, Shape }

// One of the things to place. Only the positions' proportions matter, so they can be in any units.
pub data Item { x: F64, y: F64, pin: Cell? = none, group: Text? = none }

// Every item has one allowed cell, no cell is shared, and pins are kept.
pub spec fn is_placement(items: [Item], grid: Grid, cells: [Cell]) -> Bool {
  cells.size == items.size
    and (every cell in cells { grid.cells.has(cell) })
    and are_distinct(cells)
    and every i, item in items { item.pin is none or item.pin == cells[i] }
}

pub spec fn are_distinct(cells: [Cell]) -> Bool {
  every i in 0..cells.size {
    every j in 0..cells.size { i == j or cells[i] != cells[j] }
  }
}

// The total of the squared distances from each item's target to the center of its cell.
pub spec fn displacement(shape: Shape, targets: [Point], cells: [Cell]) -> Int {
  range_list(0, min(targets.size, cells.size))
    .sum(i => squared_gap(targets[i], center_of(shape, cells[i])))
}

// Returns the allowed cells that no item is pinned to, row by row.
pub fn open_cells(items: [Item], grid: Grid) -> List<Cell> {
  pinned = Set.of(items.filter_map(item => item.pin))
  grid.cells.keys().filter(cell => not pinned.has(cell)).sorted_by(cell => (cell.row, cell.column))
}
