// Cases of moving one item by hand.
import tilegrid { Cell, Grid, Item, Layout, Options, Problem, Shape }
import ./cells { cell_at, columns_of }
import ./model { Request }

// Five items that are arranged in their own order, in one row of squares.
fn the_row(pinned: [Int] = []) -> Request {
  Request {
    items: List.filled_by(5, i => Item {
      x: F64(i),
      y: 0.0,
      pin: if pinned.has(i) { cell_at(i, 0) } else { none },
      group: ["A", "A", "B", "A", "B"][i],
    }),
    grid: Grid.rectangle(:square, 5, 1),
    neighbors: [(1, 2)],
    options: Options { evenness: 0.0, stray_cost: 500_000 },
  }
}

// Two neighbors that are arranged with a vacant cell between them.
fn two_apart() -> Request {
  Request {
    items: List.filled_by(2, i => Item { x: F64(i), y: 0.0, group: "A" }),
    grid: Grid.rectangle(:square, 3, 1),
    neighbors: [(0, 1)],
    options: Options { evenness: 0.0, lost_pair_cost: 0 },
  }
}

// Three items with no groups or neighbors, which fill a row of squares in their own order.
fn row_of_three(pinned: [Int] = []) -> Request {
  Request {
    items: the_row(pinned).items[..3].map(item => Item { ..item, group: none }),
    grid: Grid.rectangle(:square, 3, 1),
    neighbors: [],
    options: Options { evenness: 0.0 },
  }
}

test "a moved item trades cells with whoever was there, even if the cost rises" {
  row = the_row()
  arranged = row.layout()
  expect columns_of(arranged.cells) == [0, 1, 2, 3, 4] and arranged.lost_neighbors.is_empty()
  expect arranged.strays == [3, 4] and arranged.cost == 1_000_000

  moved = row.move(arranged, 3, cell_at(2, 0))
  expect columns_of(moved.cells) == [0, 1, 3, 2, 4] and moved.cost == 6_000_000
  expect moved.lost_neighbors == [(1, 2)] and moved.strays.is_empty()
  expect moved.outlines.map(outline => outline.rings.size) == [1, 1]
  expect columns_of(moved.cells_before_swaps) == [0, 1, 2, 3, 4]
  expect moved.cost_before_swaps == 1_000_000 and moved.targets == arranged.targets
}

test "a move's result can be moved again, however far" {
  row = the_row()
  moved = row.move(row.move(row.layout(), 3, cell_at(2, 0)), 0, cell_at(4, 0))
  expect columns_of(moved.cells) == [4, 1, 3, 2, 0] and moved.cost == 39_000_000
  expect moved.lost_neighbors == [(1, 2)] and moved.strays == [0, 4]
  expect moved.outlines.map(outline => outline.rings.size) == [2, 2]
}

test "moving an item back restores the layout, and moving it to its own cell changes nothing" {
  row = the_row()
  back = row.move(row.move(row.layout(), 3, cell_at(2, 0)), 3, cell_at(3, 0))
  expect back == row.layout()
  expect row.move(back, 3, cell_at(3, 0)) == back
}

test "an item can move to a vacant cell" {
  request = two_apart()
  arranged = request.layout()
  expect columns_of(arranged.cells) == [0, 2] and arranged.cost == 0
  expect arranged.lost_neighbors == [(0, 1)] and arranged.strays == [1]

  moved = request.move(arranged, 1, cell_at(1, 0))
  expect columns_of(moved.cells) == [0, 1] and moved.cost == 1_000_000
  expect moved.lost_neighbors.is_empty() and moved.strays.is_empty()

  rings = moved.outlines[0].rings.map(ring => ring.map(point => (Int(point.x), Int(point.y))))
  expect rings == [[(2000, 0), (2000, 1000), (0, 1000), (0, 0)]]
}

test "the reports and the cost after a move go by the cells' shape" {
  shape = each(Shape.all)
  cells = List.filled_by(4, i => cell_at(i % 2, i / 2))
  request = Request {
    items: cells.map(cell => Item {
      x: F64(shape.center(cell).x),
      y: F64(shape.center(cell).y),
      group: ["A", "B"][cell.row],
    }),
    grid: Grid.rectangle(shape, 2, 2),
    neighbors: [(0, 1), (2, 3)],
    options: Options { evenness: 0.0, stray_cost: 10_000_000 },
  }

  expect request.layout().cells == cells
  moved = request.move(request.layout(), 1, cell_at(1, 1))
  expect moved.cells == [cells[0], cells[3], cells[2], cells[1]]
  expect moved.lost_neighbors == if shape is :square { [(0, 1), (2, 3)] } else { [(0, 1)] }
  expect moved.strays == if shape is :square { [1, 3] } else { [1] }
  expect moved.cost == match shape {
    :square => 30_000_000
    :hex_rows => 15_999_912
    :hex_columns => 16_000_000
  }
}

test "a move needs an item that exists, and a cell that the grid allows" {
  row = the_row()
  expect row.move(row.layout(), 5, cell_at(0, 0)) fails :no_such_item(5)
  expect row.move(row.layout(), -1, cell_at(0, 0)) fails :no_such_item(-1)
  expect row.move(row.layout(), 0, cell_at(5, 0)) fails :cell_not_allowed(Cell {
    column: 5,
    row: 0,
  })

  expect row.move(row.layout(), 0, cell_at(0, 1)) fails :cell_not_allowed(Cell {
    column: 0,
    row: 1,
  })
}

test "a layout for a different number of items is refused" {
  expect the_row().move(two_apart().layout(), 0, cell_at(1, 0)) fails :wrong_item_count(2, 5)
  expect two_apart().move(the_row().layout(), 0, cell_at(1, 0)) fails :wrong_item_count(5, 2)
}

test "a pinned item can't be moved or pushed out, but it can stay, and others can pass it" {
  row = the_row(pinned: [2])
  arranged = row.layout()
  expect row.move(arranged, 2, cell_at(3, 0)) fails :pinned(2)
  expect row.move(arranged, 3, cell_at(2, 0)) fails :pinned(2)
  expect row.move(arranged, 2, cell_at(2, 0)) == arranged
  expect columns_of(row.move(arranged, 1, cell_at(3, 0)).cells) == [0, 3, 2, 1, 4]
}

test "a move refuses the items and pairs that arranging does" {
  var row = the_row()
  layout = row.layout()
  row.neighbors.push((0, 5))
  expect row.move(layout, 0, cell_at(1, 0)) fails :no_such_neighbor(5)
  row.items[3].x = F64.nan()
  expect row.move(layout, 0, cell_at(1, 0)) fails :not_finite(3)
}

test "a layout with a list of the wrong size is refused" {
  (row, to) = (the_row(), cell_at(1, 0))
  layout = row.layout()
  expect row.move(Layout { ..layout, cells: [] }, 0, to) fails :wrong_item_count(0, 5)
  expect row.move(Layout { ..layout, targets: [] }, 0, to) fails :wrong_item_count(0, 5)
  expect row.move(Layout { ..layout, cells_before_swaps: [] }, 0, to) fails :wrong_item_count(0, 5)
}

test "a layout with a forbidden cell, a shared cell or a broken pin is refused" {
  row = the_row(pinned: [4])
  var layout = row.layout()
  layout.cells[3] = cell_at(3, 1)
  expect row.move(layout, 0, cell_at(1, 0)) fails :outside_grid(3)
  layout.cells[3] = cell_at(4, 0)
  expect row.move(layout, 0, cell_at(1, 0)) fails :shared_cell(3, 4)
  layout.cells[4] = cell_at(3, 0)
  expect row.move(layout, 0, cell_at(1, 0)) fails :pin_not_kept(4)
}

test "even a move that goes nowhere reports truly on cells that were edited" {
  row = the_row()
  var edited = row.layout()
  edited.cells.swap(2, 3)
  expect row.move(edited, 0, cell_at(0, 0)) == row.move(row.layout(), 3, cell_at(2, 0))
}

test "a move checks the item, then the cell, then the item's pin, and then the pin in its way" {
  row = row_of_three(pinned: [0, 2])
  layout = row.layout()
  expect row.move(layout, 3, cell_at(5, 0)) fails :no_such_item(3)
  expect row.move(layout, 0, cell_at(5, 0)) fails :cell_not_allowed(Cell { column: 5, row: 0 })
  expect row.move(layout, 0, cell_at(2, 0)) fails :pinned(0)
  expect row.move(layout, 2, cell_at(0, 0)) fails :pinned(2)
}

test "an item can be moved without its pin, but the result is then refused with that pin" {
  pinned = row_of_three(pinned: [0])
  moved = row_of_three().move(pinned.layout(), 0, cell_at(2, 0))
  expect columns_of(moved.cells) == [2, 1, 0] and moved.cost == 8_000_000
  expect pinned.move(moved, 0, cell_at(0, 0)) fails :pin_not_kept(0)
}

test "a move reports by the neighbors and the prices that it's given" {
  var row = row_of_three()
  arranged = row.layout()
  row.neighbors.push((0, 2))
  row.options.lost_pair_cost = 7
  moved = row.move(arranged, 1, cell_at(1, 0))
  expect moved.cells == arranged.cells and moved.lost_neighbors == [(0, 2)]
  expect moved.cost == 7 and moved.cost_before_swaps == 0
}

test "a refused layout says why" {
  expect "{Problem.outside_grid(3)}"
    == "the layout has item 3 in a cell that the grid doesn't allow"
  expect "{Problem.shared_cell(3, 4)}" == "the layout has items 3 and 4 in the same cell"
  expect "{Problem.pin_not_kept(4)}"
    == "the layout doesn't have item 4 in the cell that it's pinned to"
}

test "a refused move says why" {
  expect "{Problem.wrong_item_count(2, 5)}" == "the layout is for 2 items, and not for 5"
  expect "{Problem.no_such_item(-1)}" == "item -1 doesn't exist"
  expect "{Problem.cell_not_allowed(cell_at(5, 0))}" == "the grid doesn't allow column 5 of row 0"
  expect "{Problem.pinned(2)}" == "the move would take item 2 out of the cell that it's pinned to"
}
