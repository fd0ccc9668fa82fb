import vectors { vec2 }
import /tests/cells { cell_at, in_top_row }

fn at_x(x: Int) -> Point { Point { x, y: 500 } }

const free = Item { x: 0.0, y: 0.0 }

test "a pin is kept, even in another item's best cell" {
  items = [free, Item { x: 0.0, y: 0.0, pin: cell_at(1, 0) }, free]
  targets = [at_x(1600), at_x(1500), at_x(1400)]
  positions = items.map(item => vec2(item.x, item.y))
  cells = assign(items, Grid.rectangle(:square, 4, 1), targets, positions)
  expect cells == in_top_row([2, 1, 0])
}

test "no prices excuse an item that's in the worse of two cells" (left: i32, right: i32) {
  prices = Map.of_pairs([(cell_at(0, 0), Int(left)), (cell_at(1, 0), Int(right))])
  grid = Grid.rectangle(:square, 2, 1)
  expect not check_prices([free], grid, [at_x(500)], in_top_row([1]), prices)
}

test "prices that leave out an open cell are rejected" {
  prices = Map.of_pairs([(cell_at(1, 0), 0)])
  grid = Grid.rectangle(:square, 2, 1)
  expect not check_prices([free], grid, [at_x(500)], in_top_row([1]), prices)
}
