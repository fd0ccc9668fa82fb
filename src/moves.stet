// Moves one item by hand, whatever that does to the cost.
import ./grids { Grid }
import ./placements { Item }
import ./problems { Problem }
import ./shapes { Cell }

// A caller can edit a layout, or give one that was made for other items or another grid.
pub fn check_placement(items: [Item], grid: Grid, cells: [Cell]) fails Problem {
  var holders = Map<Cell, Int>()
  for i, cell in cells {
    if not grid.cells.has(cell) { fail :outside_grid(i) }
    if holders.get(cell) is some(first) { fail :shared_cell(first, i) }
    if items[i].pin is some(pin) and pin != cell { fail :pin_not_kept(i) }
    holders[cell] = i
  }
}

pub fn check_move(items: [Item], grid: Grid, cells: [Cell], item: Int, to: Cell) fails Problem {
  if not 0 <= item < items.size { fail :no_such_item(item) }
  if not grid.cells.has(to) { fail :cell_not_allowed(to) }

  // An item that stays where it is breaks no pin.
  if cells[item] == to { return }
  if items[item].pin is not none { fail :pinned(item) }
  if cells.find(to) is some(holder) and items[holder].pin is not none { fail :pinned(holder) }
}

// Returns the cells after the item moves to one, and whoever held that takes the item's old cell.
pub fn move_to(cells: [Cell], item: Size, to: Cell) -> List<Cell> {
  var moved = copy cells
  if cells.find(to) is some(holder) { moved[holder] = cells[item] }
  moved[item] = to
  moved
}
