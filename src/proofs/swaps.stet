// Why a swap moves two items at most, and why a settled board has no swap left to make.
part of swaps

proof fn a_swap_moves_two_items(
  board: Board,
  items: [Item],
  grid: Grid,
  costs: Costs,
  mover: Int,
  to: Cell,
) {
  require board.is_valid(items, grid, costs), 0 <= mover < items.size

  spec after = after_trade(board.cells, board.cells[mover], to)
  spec moved = board.cells.with_item_at(mover, to)
  claim board.holders.get(to) == board.cells.find(to)
  claim after
    == if board.cells.find(to) is some(holder) {
      moved.with_item_at(holder, board.cells[mover])
    } else {
      moved
    }

  claim after[mover] == to, are_distinct(after)
}

proof fn no_reuniting_swap_is_left(items: [Item], grid: Grid, costs: Costs, cells: [Cell]) {
  require every pair in costs.pairs { is_settled(items, grid, costs, cells, pair) }
  claim every pair in costs.pairs {
    every other: List<Cell> {
      if are_apart(grid.shape, cells, pair)
          and is_placement(items, grid, other)
          and is_reuniting_swap(grid.shape, pair, cells, other) {
        costs.stated(cells) <= costs.stated(other)
      }
    }
  } by {
    // The pair's first item can be the one that moves.
    a_stuck_item_saves_nothing(items, grid, costs, cells, pair.0, pair.1, other)

    // Or else it's the second.
    a_stuck_item_saves_nothing(items, grid, costs, cells, pair.1, pair.0, other)
  }
}

proof fn no_gathering_swap_is_left(items: [Item], grid: Grid, costs: Costs, cells: [Cell]) {
  claim every stray in 0..items.size {
    every other: List<Cell> {
      if is_gathered(items, grid, costs, cells, stray)
          and is_stray(items, grid.shape, cells, stray)
          and is_placement(items, grid, other)
          and is_gathering_swap(items, grid.shape, stray, cells, other) {
        costs.stated(cells) <= costs.stated(other)
      }
    }
  } by {
    prove every partner in 0..items.size {
      if is_in_main_piece_of(items, grid.shape, cells, stray, partner)
          and moves_beside(grid.shape, stray, partner, cells, other) {
        costs.stated(cells) <= costs.stated(other)
      }
    } by {
      a_stuck_item_saves_nothing(items, grid, costs, cells, stray, partner, other)
    }
  }
}

proof fn a_stuck_item_saves_nothing(
  items: [Item],
  grid: Grid,
  costs: Costs,
  cells: [Cell],
  mover: Int,
  partner: Int,
  other: [Cell],
) {
  claim if is_stuck(items, grid, costs, cells, mover, partner)
      and is_placement(items, grid, other)
      and moves_beside(grid.shape, mover, partner, cells, other) {
    costs.stated(cells) <= costs.stated(other)
  }
}
