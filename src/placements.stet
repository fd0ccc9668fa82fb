// What it means to place items on a grid. A placement is a list with a cell for each item.
import ./geometry { center_of, squared_gap }
import ./grids { Grid }
import ./shapes { Cell, Point, Shape }

// One of the things to place. Each axis is stretched over the grid separately, so x and y can each
// have any units and any origin, and the scatter's proportions give way to the grid's.
pub data Item { x: F64, y: F64, pin: Cell? = none, group: Text? = none }

// Every item has one allowed cell, no cell is shared, and pins are kept.
pub spec fn is_placement(items: [Item], grid: Grid, cells: [Cell]) -> Bool {
  cells.size == items.size
    and (every cell in cells { grid.cells.has(cell) })
    and are_distinct(cells)
    and every i, item in items { item.pin is none or item.pin == cells[i] }
}

pub spec fn are_distinct(cells: [Cell]) -> Bool {
  every i in 0..cells.size {
    every j in 0..cells.size { i == j or cells[i] != cells[j] }
  }
}

// Whoever was in either of the two cells is now in the other, and nobody else has moved. A swap and
// a move by hand are both trades. No code shares this, so one slip can't change both.
pub spec fn after_trade(cells: [Cell], a: Cell, b: Cell) -> [Cell] {
  cells.map(cell => if cell == a { b } else if cell == b { a } else { cell })
}

// The total of the squared distances from each item's target to the center of its cell.
pub spec fn displacement(shape: Shape, targets: [Point], cells: [Cell]) -> Int {
  range_list(0, min(targets.size, cells.size))
    .sum(i => squared_gap(targets[i], center_of(shape, cells[i])))
}

// Returns the allowed cells that no item is pinned to, row by row.
pub fn open_cells(items: [Item], grid: Grid) -> List<Cell> {
  pinned = Set.of(items.filter_map(item => item.pin))
  grid.cells.keys().filter(cell => not pinned.has(cell)).sorted_by(cell => (cell.row, cell.column))
}

internal proof fn a_trade_moves_two_cells(cells: [Cell], a: Cell, b: Cell) {
  spec after = after_trade(cells, a, b)
  claim after.size == cells.size, after_trade(after, a, b) == cells
  claim if are_distinct(cells) { are_distinct(after) }
  claim if not cells.has(a) and not cells.has(b) { after == cells }
}
