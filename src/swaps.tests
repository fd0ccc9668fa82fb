import /tests/cells { columns_of, in_top_row }
import ./costs { PairCost }
import ./shapes { Shape }

// The items start on their targets, and the first and the last are neighbors. Returns their
// columns.
fn settled(
  picture: Str,
  columns: [Int],
  lost_pair_cost: PairCost,
  pinned: [Int] = [],
) -> List<Int> {
  start = in_top_row(columns)
  items = List.filled_by(start.size, i => Item {
    x: 0.0,
    y: 0.0,
    pin: if pinned.has(i) { start[i] } else { none },
  })

  targets = start.map(cell => Shape.square.center(cell))
  costs = Costs.new(:square, items, targets, [(0, start.size - 1)], lost_pair_cost, 0)
  columns_of(swap_until_settled(items, Grid.from_picture(:square, picture), costs, start))
}

test "a swap is made if it lowers the cost, and not if it only matches it" {
  expect settled("###", [0, 1, 2], 2_000_001) == [1, 0, 2]
  expect settled("###", [0, 1, 2], 2_000_000) == [0, 1, 2]
}

test "an item can move to a vacant cell, but not into a gap" {
  expect settled("###", [0, 2], 1_000_001) == [1, 2]
  expect settled("#.#", [0, 2], Int.max_value()) == [0, 2]
}

test "a pinned item neither moves nor gives way" {
  expect settled("###", [0, 1, 2], Int.max_value(), [0]) == [0, 2, 1]
  expect settled("###", [0, 1, 2], Int.max_value(), [1]) == [0, 1, 2]
  expect settled("###", [0, 1, 2], Int.max_value(), [0, 2]) == [0, 1, 2]
}
