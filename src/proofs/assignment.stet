// Why fair prices show that a placement is the cheapest. In any other placement, each item would
// pay at least as much in distance plus price. All the cells that cost anything are already taken,
// so the prices can't add up to more, and so the distances can't add up to less.
part of assignment

// Every open cell has a price, vacant ones are free, and no unpinned item would rather move.
spec fn are_fair_prices(
  items: [Item],
  grid: Grid,
  targets: [Point],
  cells: [Cell],
  prices: Map<Cell, Int>,
) -> Bool {
  targets.size == items.size
    and cells.size == items.size
    and (every cell in grid.cells {
      prices.has(cell) or any item in items { item.pin == cell }
    })
    and (every cell, price in prices { price == 0 or (price > 0 and cells.has(cell)) })
    and every i, item in items {
      item.pin is not none or is_best_buy(grid.shape, targets[i], cells[i], prices)
    }
}

spec fn is_best_buy(shape: Shape, target: Point, cell: Cell, prices: Map<Cell, Int>) -> Bool {
  prices.has(cell) and every other, _ in prices {
    outlay(shape, target, cell, prices) <= outlay(shape, target, other, prices)
  }
}

spec fn outlay(shape: Shape, target: Point, cell: Cell, prices: Map<Cell, Int>) -> Int {
  squared_gap(target, center_of(shape, cell)) + price_of(prices, cell)
}

spec fn price_of(prices: Map<Cell, Int>, cell: Cell) -> Int { prices.get(cell) else 0 }

spec fn total_price(prices: Map<Cell, Int>, cells: [Cell]) -> Int {
  cells.sum(cell => price_of(prices, cell))
}

proof fn no_placement_is_cheaper(
  items: [Item],
  grid: Grid,
  targets: [Point],
  cells: [Cell],
  prices: Map<Cell, Int>,
  other: [Cell],
) {
  require is_placement(items, grid, cells), is_placement(items, grid, other)
  require are_fair_prices(items, grid, targets, cells, prices)
  claim displacement(grid.shape, targets, cells) <= displacement(grid.shape, targets, other)

  // The other placement keeps the pins too, so its unpinned items are in cells that have prices.
  prove every i in 0..items.size { items[i].pin is not none or prices.has(other[i]) }

  outlays_add_up(grid.shape, targets, cells, prices, other, items.size)
  prices_are_already_paid(prices, cells, other)
}

proof fn outlays_add_up(
  shape: Shape,
  targets: [Point],
  cells: [Cell],
  prices: Map<Cell, Int>,
  other: [Cell],
  count: Int,
) {
  require cells.size == targets.size, other.size == targets.size, 0 <= count <= targets.size
  require every i, target in targets {
    outlay(shape, target, cells[i], prices) <= outlay(shape, target, other[i], prices)
  }

  decreases count
  claim range_list(0, count).sum(i => squared_gap(targets[i], center_of(shape, cells[i])))
      + total_price(prices, cells[..count])
    <= range_list(0, count).sum(i => squared_gap(targets[i], center_of(shape, other[i])))
      + total_price(prices, other[..count])

  if count > 0 {
    outlays_add_up(shape, targets, cells, prices, other, count - 1)
  }
}

proof fn prices_are_already_paid(prices: Map<Cell, Int>, cells: [Cell], other: [Cell]) {
  require are_distinct(other), every _, price in prices { price >= 0 }
  require every cell in other { price_of(prices, cell) == 0 or cells.has(cell) }
  decreases other.size
  claim total_price(prices, other) <= total_price(prices, cells)

  if other.last() is some(last) {
    if cells.find(last) is some(at) {
      // A cell that both placements use comes off both totals.
      sum_without(cells, at, cell => price_of(prices, cell))
      prices_are_already_paid(prices, cells.without(at), other[..other.size - 1])
    } else {
      prices_are_already_paid(prices, cells, other[..other.size - 1])
    }
  }
}
