// Assigns items to cells at the least total displacement. The search only proposes an answer, and
// the checks here decide, so the search can be changed without touching a proof.
part proofs/assignment

import ./bounds { Place }
import ./geometry { center_of, squared_gap }
import ./grids { Grid }
import ./matching { cheapest_matching }
import ./placements { Item, are_distinct, displacement, is_placement, open_cells }
import ./problems { can_be_placed, check_placement }
import ./shapes { Cell, Point, Shape, squared_distance }
import ./ties { break_ties }

// The positions only decide between placements that have the same displacement.
pub fn assign(items: [Item], grid: Grid, targets: [Point], positions: [Place]) -> List<Cell> {
  require targets.size == items.size, positions.size == items.size
  proved require can_be_placed(items, grid)

  claim is_placement(items, grid, result)
  claim every other: List<Cell> {
    if is_placement(items, grid, other) {
      displacement(grid.shape, targets, result) <= displacement(grid.shape, targets, other)
    }
  }

  (cells, prices) = propose(items, grid, targets, positions)
  check_placement(items, grid, cells) catch _ { panic("the search broke a rule of placement") }
  if not check_prices(items, grid, targets, cells, prices) {
    panic("the search didn't find the least displacement")
  }

  prove every other: List<Cell> {
    if is_placement(items, grid, other) {
      displacement(grid.shape, targets, cells) <= displacement(grid.shape, targets, other)
    }
  } by {
    no_placement_is_cheaper(items, grid, targets, cells, prices, other)
  }

  cells
}

// Returns a cell for each item, and a price for each cell that isn't pinned.
fn propose(
  items: [Item],
  grid: Grid,
  targets: [Point],
  positions: [Place],
) -> (List<Cell>, Map<Cell, Int>) {
  open = open_cells(items, grid)
  free = List.filled_by(items.size, i => i).filter(i => items[i].pin is none)

  // Which of the cheapest matchings is found depends on the origin, so the margin is left out.
  margin = grid.margin()
  centers = open.map(cell => grid.shape.center(cell).seen_from(margin))
  free_targets = free.map(i => targets[i].seen_from(margin))
  var matching = cheapest_matching(free_targets, centers)

  // Prices that show one matching to be the cheapest do so for any other that's as cheap.
  break_ties(edit matching.seats, free.map(i => positions[i]), free_targets, centers)

  var cells = List<Cell>(), seated = 0
  for item in items {
    if item.pin is some(pin) {
      cells.push(pin)
    } else {
      cells.push(open[matching.seats[seated]])
      seated += 1
    }
  }

  var prices = Map<Cell, Int>()
  for seat, cell in open { prices[cell] = matching.prices[seat] }
  (cells, prices)
}

// Checks that the prices show a placement to be the cheapest.
fn check_prices(
  items: [Item],
  grid: Grid,
  targets: [Point],
  cells: [Cell],
  prices: Map<Cell, Int>,
) -> Bool {
  require targets.size == items.size, cells.size == items.size
  claim if result { are_fair_prices(items, grid, targets, cells, prices) }

  taken = Set.of(cells)
  if prices.any((cell, price) => price < 0 or (price > 0 and not taken.has(cell))) { return false }

  var pinned = Set<Cell>()
  for i, item in items {
    invariant every cell in pinned {
      any other in items { other.pin == cell }
    }

    if item.pin is some(pin) {
      pinned.add(pin)
    } else if not check_best_buy(grid.shape, targets[i], cells[i], prices) {
      return false
    }
  }

  grid.cells.all(cell => prices.has(cell) or pinned.has(cell))
}

fn check_best_buy(shape: Shape, target: Point, cell: Cell, prices: Map<Cell, Int>) -> Bool {
  claim result == is_best_buy(shape, target, cell, prices)

  own_price = prices.get(cell) else return false
  paid = squared_distance(target, shape.center(cell)) + own_price
  prices.all((other, price) => paid <= squared_distance(target, shape.center(other)) + price)
}
