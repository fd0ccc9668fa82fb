// Brings separated neighbors back together, by swaps that each lower the stated cost.
import ./costs { Costs }
import ./grids { Grid }
import ./neighbors { is_lost }
import ./placements { Item, is_placement }
import ./shapes { Cell }

// A placement that can also say who holds a cell.
type Board { cells: List<Cell>, holders: Map<Cell, Size> }

spec fn Board.is_valid(self, items: [Item], grid: Grid) -> Bool {
  is_placement(items, grid, @cells)
    and (every item, cell in @cells { @holders.get(cell) == item })
    and every cell, item in @holders { item < @cells.size and @cells[item] == cell }
}

// Swaps until no lost pair can be joined at a lower cost by moving one of its items.
pub fn rejoin_neighbors(items: [Item], grid: Grid, costs: Costs, start: [Cell]) -> List<Cell> {
  proved require is_placement(items, grid, start), costs.targets.size == items.size
  claim is_placement(items, grid, result)
  claim result == start or costs.stated(result) < costs.stated(start)

  var board = Board.of(start)
  loop {
    decreases costs.stated(board.cells)

    if not board.sweep(items, grid, costs) { return board.cells }
  }
}

fn Board.of(cells: [Cell]) -> Board {
  var holders = Map<Cell, Size>()
  for item, cell in cells { holders[cell] = item }
  Board { cells, holders }
}

// Tries once to join each lost pair, and returns whether it swapped anything.
fn Board.sweep(edit self, items: [Item], grid: Grid, costs: Costs) -> Bool {
  proved require @is_valid(items, grid), costs.targets.size == items.size
  claim @is_valid(items, grid)
  claim if result { costs.stated(@cells) < costs.stated(old @cells) } else { @cells == old @cells }

  var has_swapped = false
  for pair in costs.pairs {
    invariant if has_swapped {
      costs.stated(@cells) < costs.stated(old @cells)
    } else {
      @cells == old @cells
    }

    if not is_lost(grid.shape, @cells, pair) { continue }
    if @join(items, grid, costs, pair.0, pair.1) or @join(items, grid, costs, pair.1, pair.0) {
      has_swapped = true
    }
  }

  has_swapped
}

// Tries the mover in each cell around its partner, and returns whether one of those swaps was made.
fn Board.join(
  edit self,
  items: [Item],
  grid: Grid,
  costs: Costs,
  mover: Size,
  partner: Size,
) -> Bool {
  proved require @is_valid(items, grid), costs.targets.size == items.size, mover < items.size
  claim @is_valid(items, grid)
  claim if result { costs.stated(@cells) < costs.stated(old @cells) } else { @cells == old @cells }

  for side in 0..grid.shape.side_count() {
    invariant @is_valid(items, grid), @cells == old @cells

    to = grid.shape.across(@cells[partner], side) else continue
    if @try_swap(items, grid, costs, mover, to) { return true }
  }

  false
}

// Moves an item to a cell, and whoever held that to the item's old cell, if the rules allow it and
// the cost falls. Nothing else changes a board.
fn Board.try_swap(
  edit self,
  items: [Item],
  grid: Grid,
  costs: Costs,
  mover: Size,
  to: Cell,
) -> Bool {
  proved require @is_valid(items, grid), costs.targets.size == items.size, mover < items.size
  claim @is_valid(items, grid)
  claim if result { costs.stated(@cells) < costs.stated(old @cells) } else { @cells == old @cells }

  from = @cells[mover]
  holder = @holders.get(to)
  if items[mover].pin is not none or not grid.cells.has(to) { return false }
  if holder is some(other) and items[other].pin is not none { return false }

  var rise = costs.move(edit @cells, mover, to)
  if holder is some(other) { rise += costs.move(edit @cells, other, from) }
  if rise >= 0 {
    @cells[mover] = from
    if holder is some(other) { @cells[other] = to }
    return false
  }

  if holder is some(other) { @holders[from] = other } else { _ = @holders.swap_remove(from) }
  @holders[to] = mover
  true
}
