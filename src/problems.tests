import /tests/cells { cell_at, in_top_row }

test "a placement with a missing, shared or forbidden cell, or a moved pin, is rejected" {
  items = [Item { x: 0.0, y: 0.0 }, Item { x: 0.0, y: 0.0, pin: cell_at(1, 0) }]
  grid = Grid.rectangle(:square, 3, 1)
  check_placement(items, grid, in_top_row([0, 1]))
  expect check_placement(items, grid, in_top_row([0])) fails :wrong_item_count(1, 2)
  expect check_placement(items, grid, in_top_row([1, 1])) fails :shared_cell(0, 1)
  expect check_placement(items, grid, in_top_row([3, 1])) fails :outside_grid(0)
  expect check_placement(items, grid, in_top_row([0, 2])) fails :pin_not_kept(1)
}
