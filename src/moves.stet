// Moves one item by hand, whatever that does to the cost.
import ./grids { Grid }
import ./placements { Item, after_trade, are_distinct, is_placement }
import ./problems { Problem }
import ./shapes { Cell }

// The problem is true of the move.
pub spec fn is_move_problem(
  items: [Item],
  grid: Grid,
  cells: [Cell],
  item: Int,
  to: Cell,
  problem: Problem,
) -> Bool {
  match problem {
    :no_such_item(named) => named == item and not 0 <= item < items.size
    :cell_not_allowed(cell) => cell == to and not grid.cells.has(to)
    :pinned(pinned) => 0 <= item < cells.size
      and 0 <= pinned < min(items.size, cells.size)
      and items[pinned].pin is some(pin)
      and after_trade(cells, cells[item], to)[pinned] != pin
    else => false
  }
}

// The item exists, and moving it would break no rule of placement.
pub spec fn can_move(items: [Item], grid: Grid, cells: [Cell], item: Int, to: Cell) -> Bool {
  0 <= item < cells.size and is_placement(items, grid, after_trade(cells, cells[item], to))
}

pub fn check_move(items: [Item], grid: Grid, cells: [Cell], item: Int, to: Cell) fails Problem {
  proved require is_placement(items, grid, cells)
  claim succeeds == can_move(items, grid, cells, item, to)
  claim if fails problem { is_move_problem(items, grid, cells, item, to, problem) }

  if not 0 <= item < items.size { fail :no_such_item(item) }
  if not grid.cells.has(to) { fail :cell_not_allowed(to) }

  // An item that stays where it is breaks no pin.
  if cells[item] == to { return }
  if items[item].pin is not none { fail :pinned(item) }
  if cells.find(to) is some(holder) and items[holder].pin is not none { fail :pinned(holder) }
}

// Returns the cells after the item moves to one, and whoever held that takes the item's old cell.
pub fn move_to(cells: [Cell], item: Size, to: Cell) -> List<Cell> {
  proved require item < cells.size, are_distinct(cells)
  claim result == after_trade(cells, cells[item], to)

  var moved = copy cells
  if cells.find(to) is some(holder) { moved[holder] = cells[item] }
  moved[item] = to
  moved
}
