import /tests/cells { in_top_row }

// Three items in a row, which are one group, and each of which is a neighbor of the first.
fn row_costs(lost_pair_cost: PairCost, stray_cost: StrayCost = 0) -> Costs {
  items = List.filled(3, Item { x: 0.0, y: 0.0, group: "all" })
  targets = in_top_row([0, 1, 2]).map(cell => Shape.square.center(cell))
  Costs.new(:square, items, targets, [(0, 1), (0, 2)], lost_pair_cost, stray_cost)
}

test "the cost is the squared distances, plus a price for each lost pair" {
  expect row_costs(7).total(in_top_row([0, 1, 2])) == 7
  expect row_costs(7).total(in_top_row([1, 0, 2])) == 2_000_000
  expect row_costs(7).total(in_top_row([0, 4, 2])) == 9_000_014
}

test "each stray adds its price" {
  expect row_costs(7, 50).total(in_top_row([0, 1, 2])) == 7
  expect row_costs(7, 50).total(in_top_row([0, 4, 2])) == 9_000_114
}

test "a move returns how much the cost rose" {
  var cells = in_top_row([0, 1, 2])
  expect row_costs(7).move(edit cells, 1, Cell { column: 4, row: 0 }) == 9_000_007
  expect cells == in_top_row([0, 4, 2])
}

test "the largest price doesn't overflow" {
  expect row_costs(Int.max_value()).total(in_top_row([0, 4, 2])) == 18_446_744_073_718_551_614
  expect row_costs(Int.max_value(), Int.max_value()).total(in_top_row([0, 4, 2]))
    == 36_893_488_147_428_103_228
}
