// Why a group's border goes once around each point in the group, and around no other. A cell's own
// sides go once around that cell. A side between two members is passed once in each direction, so
// leaving those out changes nothing.
part of outlines

spec fn any_covers(shape: Shape, cells: [Cell], point: Point) -> Bool {
  any cell in cells { covers(shape, cell, point) }
}

spec fn is_on_border(shape: Shape, members: Set<Cell>, edge: Edge) -> Bool {
  edge.side < shape.side_count()
    and members.has(edge.cell)
    and not is_inner(shape, members, edge.cell, edge.side)
}

spec fn cell_across(shape: Shape, cell: Cell, side: Int) -> Cell? {
  opaque

  if 0 <= side < shape.side_count() { shape.across(cell, side) } else { none }
}

spec fn is_inner(shape: Shape, members: Set<Cell>, cell: Cell, side: Int) -> Bool {
  cell_across(shape, cell, side) is some(other) and members.has(other)
}

spec fn edge_crossings(shape: Shape, edges: [Edge], point: Point) -> Int {
  edges.sum(edge => side_crossing(shape, edge.cell, edge.side, point))
}

// The crossings of those of a cell's first sides that have no member across them.
spec fn outer_crossings(
  shape: Shape,
  members: Set<Cell>,
  cell: Cell,
  sides: Int,
  point: Point,
) -> Int {
  if sides <= 0 { return 0 }
  outer_crossings(shape, members, cell, sides - 1, point)
    + if is_inner(shape, members, cell, sides - 1) {
      0
    } else {
      side_crossing(shape, cell, sides - 1, point)
    }
}

// The crossings of those of a cell's first sides that it shares with another.
spec fn shared_crossings(shape: Shape, cell: Cell, other: Cell, sides: Int, point: Point) -> Int {
  if sides <= 0 { return 0 }
  shared_crossings(shape, cell, other, sides - 1, point)
    + if cell_across(shape, cell, sides - 1) == other {
      side_crossing(shape, cell, sides - 1, point)
    } else {
      0
    }
}

spec fn inner_crossings(shape: Shape, cells: [Cell], cell: Cell, sides: Int, point: Point) -> Int {
  cells.sum(other => shared_crossings(shape, cell, other, sides, point))
}

proof fn inner_sides_cancel(shape: Shape, members: Set<Cell>, cells: [Cell], point: Point) {
  require cells.all_distinct(cell => cell),
    every cell: Cell { cells.has(cell) == members.has(cell) }
  claim cells.sum(cell => outer_crossings(shape, members, cell, 6, point))
    == Int(any_covers(shape, cells, point))

  prove every cell in cells {
    outer_crossings(shape, members, cell, 6, point) + inner_crossings(shape, cells, cell, 6, point)
      == Int(covers(shape, cell, point))
  } by {
    a_side_is_inner_or_outer(shape, members, cells, cell, 6, point)
    sides_go_around_their_cell(shape, cell, point)
  }

  sums_add(
    cells,
    cell => outer_crossings(shape, members, cell, 6, point),
    cell => inner_crossings(shape, cells, cell, 6, point),
    cell => Int(covers(shape, cell, point)),
  )
  inner_crossings_add_up_to_zero(shape, cells, point)
  at_most_one_covers(shape, cells, point)
}

proof fn sums_add(cells: [Cell], f: fn(Cell) -> Int, g: fn(Cell) -> Int, both: fn(Cell) -> Int) {
  require every cell in cells { f(cell) + g(cell) == both(cell) }
  claim cells.sum(f) + cells.sum(g) == cells.sum(both)
}

proof fn at_most_one_covers(shape: Shape, cells: [Cell], point: Point) {
  require cells.all_distinct(cell => cell)
  decreases cells.size
  claim cells.sum(cell => Int(covers(shape, cell, point))) == Int(any_covers(shape, cells, point))

  if cells.last() is some(last) {
    at_most_one_covers(shape, cells[..cells.size - 1], point)
    prove every cell in cells[..cells.size - 1] {
      not (covers(shape, cell, point) and covers(shape, last, point))
    } by {
      cells_never_overlap(shape, cell, last, point)
    }
  }
}

proof fn a_side_is_inner_or_outer(
  shape: Shape,
  members: Set<Cell>,
  cells: [Cell],
  cell: Cell,
  sides: Int,
  point: Point,
) {
  require cells.all_distinct(other => other),
    every other: Cell { cells.has(other) == members.has(other) }
  require sides >= 0
  decreases sides
  claim outer_crossings(shape, members, cell, sides, point)
      + inner_crossings(shape, cells, cell, sides, point)
    == range_list(0, sides).sum(side => side_crossing(shape, cell, side, point))

  if sides > 0 {
    a_side_is_inner_or_outer(shape, members, cells, cell, sides - 1, point)
    a_side_is_shared_once(shape, cells, cell, sides - 1, point)
  }
}

proof fn a_side_is_shared_once(shape: Shape, cells: [Cell], cell: Cell, side: Int, point: Point) {
  require cells.all_distinct(other => other), side >= 0
  decreases cells.size
  claim inner_crossings(shape, cells, cell, side + 1, point)
    == inner_crossings(shape, cells, cell, side, point)
      + if cell_across(shape, cell, side) is some(other) and cells.has(other) {
        side_crossing(shape, cell, side, point)
      } else {
        0
      }

  if cells.size > 0 {
    a_side_is_shared_once(shape, cells[..cells.size - 1], cell, side, point)
  }
}

proof fn inner_crossings_add_up_to_zero(shape: Shape, cells: [Cell], point: Point) {
  claim cells.sum(cell => inner_crossings(shape, cells, cell, 6, point)) == 0

  prove every b in cells {
    -inner_crossings(shape, cells, b, 6, point)
      == cells.sum(a => shared_crossings(shape, a, b, 6, point))
  } by {
    prove every a in cells {
      shared_crossings(shape, a, b, 6, point) == -shared_crossings(shape, b, a, 6, point)
    } by {
      a_shared_side_cancels(shape, a, b, point)
    }
  }

  // Adding up by columns instead of rows gives the same total, and also its negative.
  sum_by_rows_or_columns(
    cells,
    cells,
    (a, b) => shared_crossings(shape, a, b, 6, point),
    a => inner_crossings(shape, cells, a, 6, point),
    b => -inner_crossings(shape, cells, b, 6, point),
  )
}

proof fn a_shared_side_cancels(shape: Shape, a: Cell, b: Cell, point: Point) {
  claim shared_crossings(shape, a, b, 6, point) == -shared_crossings(shape, b, a, 6, point) by {
    a_side_has_a_twin(shape, a, b, 0, point)
    a_side_has_a_twin(shape, a, b, 1, point)
    a_side_has_a_twin(shape, a, b, 2, point)
    a_side_has_a_twin(shape, a, b, 3, point)
    a_side_has_a_twin(shape, a, b, 4, point)
    a_side_has_a_twin(shape, a, b, 5, point)
  }
}

proof fn a_side_has_a_twin(shape: Shape, a: Cell, b: Cell, side: Side, point: Point) {
  spec opposite = if shape is :square { (side + 2) % 4 } else { (side + 3) % 6 }
  claim if side < shape.side_count() {
    (cell_across(shape, a, side) == b) == (cell_across(shape, b, opposite) == a)
  } by {
    cases shape
    cases side
  }

  claim if cell_across(shape, a, side) == b {
    side_crossing(shape, a, side, point) == -side_crossing(shape, b, opposite, point)
  } by {
    cases shape
    cases side
  }
}

proof fn enclosing_a_region_encloses_its_group(
  items: [Item],
  shape: Shape,
  cells: [Cell],
  outline: Outline,
) {
  require cells.size == items.size

  spec region = region_of(items, cells, outline.group)

  require every point: Point {
    winding_number(outline.rings, point) == Int(any_covers(shape, region, point))
  }

  claim encloses_its_group(items, shape, cells, outline)

  // The region's cells are just those of the group's items.
  a_region_has_its_members(items, cells, outline.group)
}
