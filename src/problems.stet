// The requests that can't be met, and why.
import ./grids { Grid }
import ./neighbors { Pair, are_pairs_of }
import ./placements { Item, is_placement }
import ./shapes { Cell }

// Items are named by their indexes.
pub type Problem =
  | too_few_cells(items: Int, cells: Int)
  | not_finite(item: Int)
  | pin_not_allowed(item: Int)
  | shared_pin(first: Int, second: Int)
  | no_such_neighbor(item: Int)
  | own_neighbor(item: Int)
  // A caller only gets the rest from a move by hand.
  | wrong_item_count(in_layout: Int, items: Int)
  | outside_grid(item: Int)
  | shared_cell(first: Int, second: Int)
  | pin_not_kept(item: Int)
  | no_such_item(item: Int)
  | cell_not_allowed(cell: Cell)
  | pinned(item: Int)

pub Problem is Shown {
  fn text(self) -> Text {
    match self {
      :too_few_cells(items, cells) =>
        "{items} items don't fit in {cells.with_noun("cell", "cells")}"
      :not_finite(item) => "item {item}'s position isn't finite"
      :pin_not_allowed(item) => "item {item} is pinned to a cell that the grid doesn't allow"
      :shared_pin(first, second) => "items {first} and {second} are pinned to the same cell"
      :no_such_neighbor(item) => "a neighbor pair names item {item}, which doesn't exist"
      :own_neighbor(item) => "item {item} is given as its own neighbor"
      :wrong_item_count(in_layout, items) =>
        "the layout is for {in_layout.with_noun("item", "items")}, and not for {items}"
      :outside_grid(item) => "the layout has item {item} in a cell that the grid doesn't allow"
      :shared_cell(first, second) => "the layout has items {first} and {second} in the same cell"
      :pin_not_kept(item) => "the layout doesn't have item {item} in the cell that it's pinned to"
      :no_such_item(item) => "item {item} doesn't exist"
      :cell_not_allowed(cell) => "the grid doesn't allow column {cell.column} of row {cell.row}"
      :pinned(item) => "the move would take item {item} out of the cell that it's pinned to"
    }
  }
}

// There's room for every item, positions are finite, and pins are on different allowed cells.
pub spec fn can_be_placed(items: [Item], grid: Grid) -> Bool {
  items.size <= grid.cells.size
    and (every item in items { item.x.is_finite() and item.y.is_finite() })
    and (every item in items {
      if item.pin is some(pin) { grid.cells.has(pin) }
    })
    and every i, item in items {
      every j in 0..i { item.pin is none or item.pin != items[j].pin }
    }
}

// The problem is true of the items. Unless it's a lack of room, it names the first one at fault.
pub spec fn is_first_item_problem(items: [Item], grid: Grid, problem: Problem) -> Bool {
  match problem {
    :too_few_cells(needed, allowed) =>
      needed == items.size and allowed == grid.cells.size and needed > allowed
    :not_finite(item) => is_fine_before(items, grid, item)
      and not (items[item].x.is_finite() and items[item].y.is_finite())
    :pin_not_allowed(item) =>
      is_fine_before(items, grid, item) and items[item].pin is some(pin) and not grid.cells.has(pin)
    :shared_pin(first, second) => is_fine_before(items, grid, second)
      and 0 <= first < second
      and items[first].pin is not none
      and items[first].pin == items[second].pin
    else => false
  }
}

spec fn is_fine_before(items: [Item], grid: Grid, item: Int) -> Bool {
  0 <= item < items.size <= grid.cells.size and can_be_placed(items[..item], grid)
}

// The problem is true of the first pair that's at fault.
pub spec fn is_first_pair_problem(item_count: Int, neighbors: [Pair], problem: Problem) -> Bool {
  any at, pair in neighbors {
    are_pairs_of(item_count, neighbors[..at]) and match problem {
      :no_such_neighbor(item) => (item == pair.0 or item == pair.1) and not 0 <= item < item_count
      :own_neighbor(item) => item == pair.0 and item == pair.1 and 0 <= item < item_count
      else => false
    }
  }
}

// The problem is true of the cells.
pub spec fn is_placement_problem(
  items: [Item],
  grid: Grid,
  cells: [Cell],
  problem: Problem,
) -> Bool {
  if cells.size != items.size {
    return problem is :wrong_item_count(found, wanted)
      and found == cells.size
      and wanted == items.size
  }

  match problem {
    :outside_grid(item) => 0 <= item < cells.size and not grid.cells.has(cells[item])
    :shared_cell(first, second) =>
      0 <= first < second < cells.size and cells[first] == cells[second]
    :pin_not_kept(item) =>
      0 <= item < cells.size and items[item].pin is some(pin) and pin != cells[item]
    else => false
  }
}

pub fn check_items(items: [Item], grid: Grid) fails Problem {
  claim succeeds == can_be_placed(items, grid)
  claim if fails problem { is_first_item_problem(items, grid, problem) }

  if items.size > grid.cells.size { fail :too_few_cells(items.size, grid.cells.size) }
  var pinned = Map<Cell, Int>()
  for i, item in items {
    invariant every cell, first in pinned { 0 <= first < i and items[first].pin == cell }
    invariant every done in 0..i {
      if items[done].pin is some(pin) { pinned.has(pin) }
    }

    if not (item.x.is_finite() and item.y.is_finite()) { fail :not_finite(i) }
    pin = item.pin else continue
    if not grid.cells.has(pin) { fail :pin_not_allowed(i) }
    if pinned.get(pin) is some(first) { fail :shared_pin(first, i) }
    pinned[pin] = i
  }
}

pub fn check_neighbors(item_count: Size, neighbors: [Pair]) fails Problem {
  claim succeeds == are_pairs_of(item_count, neighbors)
  claim if fails problem { is_first_pair_problem(item_count, neighbors, problem) }

  for (a, b) in neighbors {
    if not 0 <= a < item_count { fail :no_such_neighbor(a) }
    if not 0 <= b < item_count { fail :no_such_neighbor(b) }

    // A cell doesn't touch itself, so every layout would report this pair as lost.
    if a == b { fail :own_neighbor(a) }
  }
}

pub fn check_placement(items: [Item], grid: Grid, cells: [Cell]) fails Problem {
  claim succeeds == is_placement(items, grid, cells)
  claim if fails problem { is_placement_problem(items, grid, cells, problem) }

  if cells.size != items.size { fail :wrong_item_count(cells.size, items.size) }
  var holders = Map<Cell, Int>()
  for i, cell in cells {
    invariant every held, first in holders { 0 <= first < i and cells[first] == held }
    invariant every done in 0..i { holders.has(cells[done]) }

    if not grid.cells.has(cell) { fail :outside_grid(i) }
    if holders.get(cell) is some(first) { fail :shared_cell(first, i) }
    if items[i].pin is some(pin) and pin != cell { fail :pin_not_kept(i) }
    holders[cell] = i
  }
}
