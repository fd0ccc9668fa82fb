import ./tests/cells { cell_at }

fn item_at(x: F64, y: F64) -> Item { Item { x, y } }
fn pinned_to(column: Int, row: Int) -> Item { Item { x: 0.0, y: 0.0, pin: cell_at(column, row) } }

test "four corners of a scatter get the four corners of a grid" {
  items = [item_at(9.0, 8.0), item_at(0.0, 1.0), item_at(1.0, 9.0), item_at(8.0, 0.0)]
  layout = arrange(items, Grid.rectangle(each(Shape.all), 2, 2))
  expect layout.cells == [cell_at(1, 1), cell_at(0, 0), cell_at(0, 1), cell_at(1, 0)]
}

test "north is at the top when y grows up" {
  items = [item_at(0.0, 40.0), item_at(0.0, 60.0)]
  layout = arrange(items, Grid.rectangle(:square, 1, 2), options: Options { y_axis: :up })
  expect layout.cells == [cell_at(0, 1), cell_at(0, 0)]
}

test "no two of a few countries on a roomy grid are the wrong way around" {
  (spain, france, italy) = (item_at(-4.0, 40.0), item_at(2.0, 47.0), item_at(12.0, 43.0))
  (ireland, britain) = (item_at(-8.0, 53.0), item_at(-2.0, 54.0))
  items = [spain, france, italy, ireland, britain]
  cells = arrange(items, Grid.rectangle(:square, 3, 3), options: Options { y_axis: :up }).cells
  for i, a in items {
    for j, b in items {
      if a.x < b.x { expect cells[i].column <= cells[j].column }
      if a.y > b.y { expect cells[i].row <= cells[j].row }
    }
  }
}

test "no items need no cells" {
  expect arrange([], Grid.rectangle(:square, each(0, 2), 2)).cells.is_empty()
}

test "items that can't be placed are refused, with the reason" {
  grid = Grid.from_picture(:square, "#.#")
  item = item_at(0.0, 0.0)
  bad = each(F64.nan(), F64.infinity(), -F64.infinity())
  expect arrange([item, item, item], grid) fails :too_few_cells(3, 2)
  expect arrange([item, item_at(bad, 0.0)], grid) fails :not_finite(1)
  expect arrange([item_at(0.0, bad)], grid) fails :not_finite(0)
  expect arrange([item, pinned_to(1, 0)], grid) fails :pin_not_allowed(1)
  expect arrange([pinned_to(2, 0), pinned_to(2, 0)], grid) fails :shared_pin(0, 1)
}

test "too few cells come before a bad item, and that before the first bad pair" {
  grid = Grid.from_picture(:square, "#.#")
  items = [pinned_to(1, 0), item_at(1.0, 0.0), item_at(2.0, 0.0)]
  expect arrange(items, grid, [(0, 0)]) fails :too_few_cells(3, 2)
  expect arrange(items[..2], grid, [(0, 0)]) fails :pin_not_allowed(0)
  expect arrange(items[1..], grid, [(1, 1), (0, 5)]) fails :own_neighbor(1)
}

test "a problem says which items it's about" {
  expect "{Problem.too_few_cells(3, 1)}" == "3 items don't fit in 1 cell"
  expect "{Problem.shared_pin(0, 4)}" == "items 0 and 4 are pinned to the same cell"
  for problem in [
    Problem.not_finite(7),
    :pin_not_allowed(7),
    :no_such_neighbor(7),
    :own_neighbor(7),
  ] {
    expect "{problem}".contains("item 7")
  }
}

test "the report lists each pair that doesn't touch once, lower index first" {
  items = [pinned_to(0, 0), pinned_to(1, 0), pinned_to(0, 1), pinned_to(1, 1)]
  neighbors = [(3, 0), (0, 1), (1, 2), (0, 3), (2, 1), (3, 0)]
  expect arrange(items, Grid.rectangle(:square, 2, 2), neighbors).lost_neighbors == [(0, 3), (1, 2)]
  expect arrange(items, Grid.rectangle(:hex_rows, 2, 2), neighbors).lost_neighbors == [(0, 3)]
}

test "a pair has to name two items" {
  items = [item_at(0.0, 0.0), item_at(1.0, 0.0)]
  grid = Grid.rectangle(:square, 2, 1)
  expect arrange(items, grid, [(0, 2)]) fails :no_such_neighbor(2)
  expect arrange(items, grid, [(-1, 0)]) fails :no_such_neighbor(-1)
  expect arrange(items, grid, [(0, 1), (1, 1)]) fails :own_neighbor(1)
}

test "a swap reunites neighbors, unless lost pairs cost nothing" {
  items = [item_at(0.0, 0.0), item_at(1.0, 0.0), item_at(2.0, 0.0)]
  grid = Grid.rectangle(:square, 3, 1)
  layout = arrange(items, grid, [(0, 2)])
  expect layout.cells_before_swaps == [cell_at(0, 0), cell_at(1, 0), cell_at(2, 0)]
  expect layout.cells == [cell_at(1, 0), cell_at(0, 0), cell_at(2, 0)]
  expect layout.cost_before_swaps == 4_000_000 and layout.cost == 2_000_000
  expect layout.lost_neighbors.is_empty()
  expect arrange(items, grid, [(0, 2)], Options { lost_pair_cost: 0 }).lost_neighbors == [(0, 2)]
}

test "outlines go around where each group ends up after the swaps" {
  items = [
    Item { x: 0.0, y: 0.0, group: "west" },
    item_at(1.0, 0.0),
    Item { x: 2.0, y: 0.0, group: "west" },
    Item { x: 3.0, y: 0.0, group: "east" },
  ]

  outlines = arrange(items, Grid.rectangle(:square, 4, 1), [(0, 2)]).outlines
  expect outlines.map(outline => outline.group) == ["west", "east"]
  expect outlines[0].rings.map(ring => ring.map(point => Int(point.x)))
    == [[3000, 3000, 1000, 1000]]
  expect outlines[1].rings.map(ring => ring.map(point => Int(point.x)))
    == [[4000, 4000, 3000, 3000]]
}

// The total is beyond 64 bits, since nearly every item is as far from its target as can be.
test "a grid can reach the largest coordinates" {
  last = 99_999
  near = List.filled_by(3, column => cell_at(column, 0))
  far = List.filled_by(600, at => cell_at(last - at, last))
  grid = Grid { shape: each(Shape.all), cells: Set.of(near + far) }
  items = [item_at(1.0, 1.0)] + List.filled(600, Item { x: 0.0, y: 0.0, group: "far" })
  layout = arrange(items, grid, [(0, 1)], Options { evenness: 0.0 })
  expect layout.cost > Int.max_value() and Set.of(layout.cells).size == 601
}

test "pins can fill the whole grid" {
  layout = arrange([pinned_to(1, 0), pinned_to(0, 0)], Grid.rectangle(:square, 2, 1), [(0, 1)])
  expect layout.cells == [cell_at(1, 0), cell_at(0, 0)] and layout.lost_neighbors.is_empty()
}

test "any finite positions can be arranged" (
  positions: List<(F64, F64)>,
  shape: Shape,
  options: Options,
) {
  items = positions.map(((x, y)) => Item { x, y })
  grid = Grid.rectangle(shape, 4, items.size.ceil_div(4))
  if items.all(item => item.x.is_finite() and item.y.is_finite()) {
    expect Set.of(arrange(items, grid, options: options).cells).size == items.size
  } else {
    expect arrange(items, grid, options: options) fails :not_finite(_)
  }
}
