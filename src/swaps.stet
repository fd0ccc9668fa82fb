// Reunites lost pairs and gathers strays, by swaps that each lower the stated cost.
part proofs/swaps

import ./costs { Costs }
import ./geometry { are_touching }
import ./grids { Grid }
import ./groups { Groups, is_stray }
import ./neighbors { Pair, are_apart, is_lost }
import ./placements { Item, a_trade_moves_two_cells, after_trade, are_distinct, is_placement }
import ./regions { a_region_has_its_members }
import ./shapes { Cell, Shape, sides_lead_to_touching_cells }

// A placement that can also say who holds a cell. Its groups are only kept up to date if strays
// have a price.
type Board { cells: List<Cell>, holders: Map<Cell, Size>, groups: Groups }

spec fn are_costs_of(items: [Item], grid: Grid, costs: Costs) -> Bool {
  identical(costs.items, items) and costs.shape == grid.shape and costs.targets.size == items.size
}

spec fn Board.is_valid(self, items: [Item], grid: Grid, costs: Costs) -> Bool {
  opaque

  are_costs_of(items, grid, costs)
    and is_placement(items, grid, @cells)
    and identical(@groups.items, items)
    and @groups.shape == grid.shape
    and (costs.stray_cost == 0 or @groups.cells == @cells)
    and (every item, cell in @cells { @holders.get(cell) == item })
    and every cell, item in @holders { item < @cells.size and @cells[item] == cell }
}

// One swap leads from `before` to `after`, and it puts one item of the pair beside the other.
pub spec fn is_reuniting_swap(shape: Shape, pair: Pair, before: [Cell], after: [Cell]) -> Bool {
  opaque

  moves_beside(shape, pair.0, pair.1, before, after)
    or moves_beside(shape, pair.1, pair.0, before, after)
}

// One swap leads from `before` to `after`, and it puts the stray beside its group's main piece.
pub spec fn is_gathering_swap(
  items: [Item],
  shape: Shape,
  stray: Int,
  before: [Cell],
  after: [Cell],
) -> Bool {
  opaque

  any partner in 0..items.size {
    is_in_main_piece_of(items, shape, before, stray, partner)
      and moves_beside(shape, stray, partner, before, after)
  }
}

spec fn is_in_main_piece_of(
  items: [Item],
  shape: Shape,
  cells: [Cell],
  stray: Int,
  partner: Int,
) -> Bool {
  0 <= stray < items.size
    and 0 <= partner < items.size
    and items[partner].group == items[stray].group
    and not is_stray(items, shape, cells, partner)
}

spec fn moves_beside(
  shape: Shape,
  mover: Int,
  partner: Int,
  before: [Cell],
  after: [Cell],
) -> Bool {
  after.size == before.size
    and 0 <= mover < before.size
    and 0 <= partner < before.size
    and are_touching(shape, before[partner], after[mover])
    and after == after_trade(before, before[mover], after[mover])
}

// The swap keeps the rules of placement, and lowers the cost.
spec fn is_good_swap(
  items: [Item],
  grid: Grid,
  costs: Costs,
  cells: [Cell],
  mover: Int,
  to: Cell,
) -> Bool {
  opaque

  0 <= mover < cells.size
    and is_placement(items, grid, after_trade(cells, cells[mover], to))
    and costs.stated(after_trade(cells, cells[mover], to)) < costs.stated(cells)
}

// No good swap takes the mover to a cell beside its partner.
spec fn is_stuck(
  items: [Item],
  grid: Grid,
  costs: Costs,
  cells: [Cell],
  mover: Int,
  partner: Int,
) -> Bool {
  0 <= partner < cells.size and every to: Cell {
    if are_touching(grid.shape, cells[partner], to) {
      not is_good_swap(items, grid, costs, cells, mover, to)
    }
  }
}

// The pair touches, or else both of its items are stuck.
spec fn is_settled(items: [Item], grid: Grid, costs: Costs, cells: [Cell], pair: Pair) -> Bool {
  not are_apart(grid.shape, cells, pair)
    or (is_stuck(items, grid, costs, cells, pair.0, pair.1)
      and is_stuck(items, grid, costs, cells, pair.1, pair.0))
}

// The item is no stray, or else no good swap takes it beside its main piece.
spec fn is_gathered(items: [Item], grid: Grid, costs: Costs, cells: [Cell], item: Int) -> Bool {
  opaque

  not is_stray(items, grid.shape, cells, item) or every partner in 0..items.size {
    if is_in_main_piece_of(items, grid.shape, cells, item, partner) {
      is_stuck(items, grid, costs, cells, item, partner)
    }
  }
}

// Swaps until no item of a lost pair can move beside the other at a lower cost, and if strays have
// a price, until none of them can move beside its main piece at a lower cost either.
pub fn swap_until_settled(items: [Item], grid: Grid, costs: Costs, start: [Cell]) -> List<Cell> {
  proved require is_placement(items, grid, start), are_costs_of(items, grid, costs)
  claim is_placement(items, grid, result)
  claim result == start or costs.stated(result) < costs.stated(start)
  claim every pair in costs.pairs {
    every other: List<Cell> {
      if are_apart(grid.shape, result, pair)
          and is_placement(items, grid, other)
          and is_reuniting_swap(grid.shape, pair, result, other) {
        costs.stated(result) <= costs.stated(other)
      }
    }
  }

  claim every stray in 0..items.size {
    every other: List<Cell> {
      if costs.stray_cost > 0
          and is_stray(items, grid.shape, result, stray)
          and is_placement(items, grid, other)
          and is_gathering_swap(items, grid.shape, stray, result, other) {
        costs.stated(result) <= costs.stated(other)
      }
    }
  }

  var board = Board.of(items, grid, costs, start)
  loop {
    decreases costs.stated(board.cells)
    invariant board.is_valid(items, grid, costs)  // No sweep breaks a rule of placement.
    invariant board.cells == start or costs.stated(board.cells) < costs.stated(start)

    has_reunited = board.sweep_pairs(items, grid, costs)
    has_gathered = costs.stray_cost > 0 and board.sweep_strays(items, grid, costs)
    if has_reunited or has_gathered { continue }
    proof no_reuniting_swap_is_left(items, grid, costs, board.cells)
    proof no_gathering_swap_is_left(items, grid, costs, board.cells)
    return board.cells
  }
}

fn Board.of(items: [Item], grid: Grid, costs: Costs, cells: [Cell]) -> Board {
  proved require is_placement(items, grid, cells), are_costs_of(items, grid, costs)
  claim result.is_valid(items, grid, costs), result.cells == cells

  var holders = Map<Cell, Size>()
  for item, cell in cells { holders[cell] = item }
  Board { cells, holders, groups: Groups.of(items, costs.shape, cells) }
}

// Tries once to reunite each lost pair, and returns whether it swapped anything.
fn Board.sweep_pairs(edit self, items: [Item], grid: Grid, costs: Costs) -> Bool {
  proved require @is_valid(items, grid, costs)
  claim @is_valid(items, grid, costs)
  claim if result { costs.stated(@cells) < costs.stated(old @cells) } else { @cells == old @cells }
  claim result or every pair in costs.pairs { is_settled(items, grid, costs, @cells, pair) }

  var has_swapped = false
  for at, pair in costs.pairs {
    invariant @is_valid(items, grid, costs)  // No swap breaks a rule of placement.
    invariant has_swapped or every done in 0..at {
      is_settled(items, grid, costs, old @cells, costs.pairs[done])
    }

    invariant if has_swapped {
      costs.stated(@cells) < costs.stated(old @cells)
    } else {
      @cells == old @cells
    }

    if not is_lost(grid.shape, @cells, pair) { continue }
    if @reunite(items, grid, costs, pair.0, pair.1)
        or @reunite(items, grid, costs, pair.1, pair.0) {
      has_swapped = true
    }
  }

  has_swapped
}

// Tries the mover in each cell around its partner, and returns whether one of those swaps was made.
fn Board.reunite(
  edit self,
  items: [Item],
  grid: Grid,
  costs: Costs,
  mover: Size,
  partner: Size,
) -> Bool {
  proved require @is_valid(items, grid, costs)
  proved require mover < items.size, partner < items.size
  claim @is_valid(items, grid, costs)
  claim if result { costs.stated(@cells) < costs.stated(old @cells) } else { @cells == old @cells }
  claim result or is_stuck(items, grid, costs, old @cells, mover, partner)

  for side in 0..grid.shape.side_count() {
    invariant @is_valid(items, grid, costs), @cells == old @cells
    invariant every done in 0..side {
      if grid.shape.across((old @cells)[partner], done) is some(tried) {
        not is_good_swap(items, grid, costs, old @cells, mover, tried)
      }
    }

    to = grid.shape.across(@cells[partner], side) else continue
    if @try_swap(items, grid, costs, mover, to) { return true }
  }

  prove every to: Cell {
    if are_touching(grid.shape, @cells[partner], to) {
      not is_good_swap(items, grid, costs, old @cells, mover, to)
    }
  } by {
    sides_lead_to_touching_cells(grid.shape, @cells[partner], to)
  }

  false
}

// Tries once to bring in each stray, and returns whether it swapped anything.
fn Board.sweep_strays(edit self, items: [Item], grid: Grid, costs: Costs) -> Bool {
  proved require @is_valid(items, grid, costs), costs.stray_cost > 0
  claim @is_valid(items, grid, costs)
  claim if result { costs.stated(@cells) < costs.stated(old @cells) } else { @cells == old @cells }
  claim result or every item in 0..items.size { is_gathered(items, grid, costs, @cells, item) }

  var has_swapped = false
  for item in 0..items.size {
    invariant @is_valid(items, grid, costs)  // No swap breaks a rule of placement.
    invariant has_swapped
      or every done in 0..item { is_gathered(items, grid, costs, old @cells, done) }
    invariant if has_swapped {
      costs.stated(@cells) < costs.stated(old @cells)
    } else {
      @cells == old @cells
    }

    if @gather(items, grid, costs, item) { has_swapped = true }
  }

  has_swapped
}

// If the mover is a stray, tries it in each cell beside its main piece, and returns whether one of
// those swaps was made. It tries the most promising first, which keeps most items where they were.
fn Board.gather(edit self, items: [Item], grid: Grid, costs: Costs, mover: Size) -> Bool {
  proved require @is_valid(items, grid, costs), costs.stray_cost > 0, mover < items.size
  claim @is_valid(items, grid, costs)
  claim if result { costs.stated(@cells) < costs.stated(old @cells) } else { @cells == old @cells }
  claim result or is_gathered(items, grid, costs, old @cells, mover)

  group = items[mover].group else return false
  if @groups.pieces[group].is_in_main(@cells[mover]) { return false }
  beside = @groups.pieces[group].beside_main()
  proof a_region_has_its_members(items, @cells, group)
  prove every partner in 0..items.size {
    every to: Cell {
      if is_in_main_piece_of(items, grid.shape, @cells, mover, partner)
          and are_touching(grid.shape, @cells[partner], to) {
        beside.has(to)
      }
    }
  }

  promising = @most_promising(items, grid, costs, mover, beside)
  for at, to in promising {
    invariant @is_valid(items, grid, costs), @cells == old @cells
    invariant every done in 0..at {
      not is_good_swap(items, grid, costs, old @cells, mover, promising[done])
    }

    if @try_swap(items, grid, costs, mover, to) { return true }
  }

  prove every to in beside { not is_good_swap(items, grid, costs, old @cells, mover, to) }
  false
}

// Returns those of the cells where the mover might lower the cost, by how much it might. It only
// edits the board in order to call `least_rise`, and leaves it as it was.
fn Board.most_promising(
  edit self,
  items: [Item],
  grid: Grid,
  costs: Costs,
  mover: Size,
  cells: [Cell],
) -> List<Cell> {
  proved require @is_valid(items, grid, costs), mover < items.size
  claim identical(self, old self)
  claim every to in cells {
    result.has(to) or not is_good_swap(items, grid, costs, @cells, mover, to)
  }

  var hopes = List<(i128, Cell)>()
  for at, to in cells {
    invariant identical(self, old self)
    invariant every done in 0..at {
      hopes.any(hope => hope.1 == cells[done])
        or not is_good_swap(items, grid, costs, old @cells, mover, cells[done])
    }

    if @least_rise(items, grid, costs, mover, to) is some(rise) and rise < 0 {
      hopes.push((rise, to))
    }
  }

  hopes.sorted_by(hope => hope.0).map(hope => hope.1)
}

// Moves an item to a cell, and whoever held that to the item's old cell, if the rules allow it and
// the cost falls. A refused swap leaves every item where it was, but it can still store the cuts of
// the two groups, which makes later bounds more exact.
fn Board.try_swap(
  edit self,
  items: [Item],
  grid: Grid,
  costs: Costs,
  mover: Size,
  to: Cell,
) -> Bool {
  proved require @is_valid(items, grid, costs), mover < items.size
  claim @is_valid(items, grid, costs)
  claim if result { costs.stated(@cells) < costs.stated(old @cells) } else { @cells == old @cells }
  claim result == is_good_swap(items, grid, costs, old @cells, mover, to)
  claim if result { @cells == after_trade(old @cells, (old @cells)[mover], to) }

  if (@least_rise(items, grid, costs, mover, to) else return false) >= 0 { return false }

  from = @cells[mover]
  proof a_swap_moves_two_items(self, items, grid, costs, mover, to)
  proof a_trade_moves_two_cells(@cells, from, to)  // So a second trade undoes the first.
  if costs.stray_cost > 0 {
    (first, second) = (items[mover].group, @group_at(items, to))
    rise = @rise_without_strays(costs, mover, to)
    if rise + i128(costs.stray_cost) * @groups.trade(from, to, first, second) >= 0 {
      _ = @groups.trade(from, to, first, second)

      // The bound missed a cut, which would cost every other stray the same search.
      @groups.find_cuts(first)
      @groups.find_cuts(second)
      return false
    }
  }

  if @holders.get(to) is some(other) {
    @cells[other] = from
    @holders[from] = other
  } else {
    _ = @holders.swap_remove(from)
  }

  @cells[mover] = to
  @holders[to] = mover
  prove @cells == after_trade(old @cells, (old @cells)[mover], to)
  true
}

// Returns a lower bound on how much a swap would raise the cost, or none if the rules forbid it.
// The bound is exact if strays are free. Otherwise it spares most swaps a search of two groups.
//
// It edits the board to price the swap in place, since copying the cells for each try would be
// slow. The board ends as it was.
fn Board.least_rise(
  edit self,
  items: [Item],
  grid: Grid,
  costs: Costs,
  mover: Size,
  to: Cell,
) -> i128? {
  proved require @is_valid(items, grid, costs), mover < items.size

  spec after = after_trade(old @cells, (old @cells)[mover], to)
  claim identical(self, old self)
  claim if result is none {
    not is_good_swap(items, grid, costs, @cells, mover, to)
  } else {
    is_placement(items, grid, after)
  }

  claim if result is some(least) { least <= costs.stated(after) - costs.stated(@cells) }
  claim if result is some(least) and costs.stray_cost == 0 {
    least == costs.stated(after) - costs.stated(@cells)
  }

  proof a_swap_moves_two_items(self, items, grid, costs, mover, to)
  if items[mover].pin is not none or not grid.cells.has(to) { return none }
  if @holders.get(to) is some(other) and items[other].pin is not none { return none }

  rise = @rise_without_strays(costs, mover, to)
  if costs.stray_cost == 0 { return rise }
  strays = @groups.least_rise(@cells[mover], to, items[mover].group, @group_at(items, to))
  prove costs.stray_cost * strays <= costs.stray_cost * @groups.rise(@cells[mover], to)
  rise + i128(costs.stray_cost) * strays
}

// Prices a swap by making it, and then takes it back.
fn Board.rise_without_strays(edit self, costs: Costs, mover: Size, to: Cell) -> i128 {
  proved require mover < @cells.size, are_distinct(@cells), @holders.get(to) == @cells.find(to)
  claim identical(self, old self)
  claim result
    == costs.without_strays(after_trade(@cells, @cells[mover], to)) - costs.without_strays(@cells)

  from = @cells[mover]
  var rise = costs.move(edit @cells, mover, to)
  if @holders.get(to) is some(other) {
    rise += costs.move(edit @cells, other, from)
    @cells[other] = to
  }

  @cells[mover] = from
  rise
}

fn Board.group_at(self, items: [Item], cell: Cell) -> Text? { items[try @holders.get(cell)].group }
