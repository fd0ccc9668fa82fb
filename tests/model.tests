// Compares layouts and moves with the slow model.
import ./rings { turns_at_every_point, twice_the_area, winding }

test "no placement has less displacement than the one before the swaps" (seed: u32) {
  request = random_request(seed, 3, 5)
  layout = request.layout()
  placements = request.every_placement()
  expect placements.has(layout.cells_before_swaps)
  expect placements.map(cells => request.displacement(layout.targets, cells)).min()
    == request.displacement(layout.targets, layout.cells_before_swaps)
}

test "the cells, the report and the costs are as the spec says" (seed: u32) {
  request = random_request(seed, 6, 36)
  layout = request.layout()
  expect layout.cells.size == request.items.size and request.allows(layout.cells)
  expect layout.lost_neighbors.sorted() == request.lost(layout.cells)
  expect layout.strays == request.strays(layout.cells)
  expect layout.cost == request.cost(layout.targets, layout.cells)
  expect layout.cost_before_swaps == request.cost(layout.targets, layout.cells_before_swaps)
  expect layout.cost <= layout.cost_before_swaps
  expect request.penalties(layout.cells) <= request.penalties(layout.cells_before_swaps)
}

test "lost pairs are listed in the order in which they were first given" (seed: u32) {
  request = random_request(seed, 6, 36)
  layout = request.layout()
  expect layout.lost_neighbors == request.lost_as_given(layout.cells)
}

test "each group has an outline around its cells, with a clockwise ring for each piece" (
  seed: u32,
) {
  request = random_request(seed, 6, 36)
  expect_true_outlines(request, request.layout())
}

fn expect_true_outlines(request: Request, layout: Layout) {
  var groups = List<Text>()
  for group in request.items.filter_map(item => item.group) { groups.push_unique(group) }
  expect layout.outlines.map(outline => outline.group) == groups

  for outline in layout.outlines {
    members = request.members(outline.group, layout.cells)
    for cell in Grid.rectangle(request.grid.shape, 7, 7).cells {
      (x, y) = request.center(cell)
      expect winding(outline.rings, Point { x, y }) == Int(members.has(cell))
    }

    clockwise = outline.rings.count(ring => twice_the_area(ring) > 0)
    expect clockwise == request.pieces(members).size
    expect (clockwise == 1) == layout.strays.all(i => request.items[i].group != outline.group)
    expect outline.rings.all(ring => ring.size >= 4 and turns_at_every_point(ring))
  }
}

test "no swap is left that would reunite a lost pair at a lower cost" (seed: u32) {
  request = random_request(seed, 4, 12)
  layout = request.layout()
  for (mover, partner) in layout.lost_neighbors.flat_map(((a, b)) => [(a, b), (b, a)]) {
    for to in request.grid.cells {
      if not request.touch(to, layout.cells[partner]) { continue }
      swapped = after_swap(layout.cells, mover, to)
      if request.allows(swapped) { expect request.cost(layout.targets, swapped) >= layout.cost }
    }
  }
}

test "if strays have a price, no swap is left that would bring one in at a lower cost" (seed: u32) {
  var request = random_request(seed, 5, 25)
  request.options.stray_cost = each(1, 1_500_000, 100_000_000)
  layout = request.layout()
  for stray in request.strays(layout.cells) {
    main = request.main_piece(request.items[stray].group else panic("it's a stray"), layout.cells)
    for to in request.grid.cells {
      if not main.any(cell => request.touch(cell, to)) { continue }
      swapped = after_swap(layout.cells, stray, to)
      if request.allows(swapped) { expect request.cost(layout.targets, swapped) >= layout.cost }
    }
  }
}

test "each move of a series is as the spec says, or is refused for breaking a rule" (seed: u32) {
  request = random_request(seed, 6, 36)
  arranged = request.layout()
  var rng = random.new(~seed), layout = arranged
  for _ in 0..12 {
    item = rng.below(request.items.size)
    to = Cell { column: rng.below(6), row: rng.below(6) }
    cells = after_swap(layout.cells, item, to)
    if not request.allows(cells) {
      expect request.move(layout, item, to) fails :cell_not_allowed(_) | :pinned(_)
      continue
    }

    moved = request.move(layout, item, to)
    expect_true_outlines(request, moved)
    expect moved == Layout {
      ..arranged,
      cells,
      outlines: moved.outlines,
      lost_neighbors: request.lost_as_given(cells),
      strays: request.strays(cells),
      cost: request.cost(arranged.targets, cells),
    }

    expect request.move(moved, item, to) == moved
    expect request.move(moved, item, layout.cells[item]) == layout
    layout = moved
  }
}

// The cells and targets can be anywhere up to the largest coordinates, and the reports are false.
test "a move in a made-up layout is only refused if two items share a cell" (
  made_up: Layout,
  tiles: List<(Cell, Point)>,
  spare: List<Cell>,
  shape: Shape,
  options: Options,
  to: Cell,
) {
  cells = tiles.map(tile => tile.0)
  layout = Layout {
    ..made_up,
    cells,
    cells_before_swaps: cells,
    targets: tiles.map(tile => tile.1),
  }

  request = Request {
    items: List.filled(cells.size, Item { x: 0.0, y: 0.0, group: "all" }),
    grid: Grid { shape, cells: Set.of(cells + spare + [to]) },
    neighbors: List.filled_by(cells.size / 2, i => (i, cells.size - 1 - i)),
    options,
  }

  for item in 0..min(cells.size, 3) {
    if request.allows(cells) {
      moved = request.move(layout, item, to)
      expect moved.cells == after_swap(cells, item, to)
      expect moved.lost_neighbors == request.lost(moved.cells)
      expect moved.strays == request.strays(moved.cells)
    } else if request.grid.cells.size < cells.size {
      expect request.move(layout, item, to) fails :too_few_cells(_, _)
    } else {
      expect request.move(layout, item, to) fails :shared_cell(_, _)
    }
  }
}

// Whether a target is as far along the centers as its value is along the values, to the nearest
// unit.
fn is_stretched(target: Int, centers: [Int], value: Int, values: [Int]) -> Bool {
  (marks, order) = (centers.sorted(), values.sorted())
  (room, width) = (marks[marks.size - 1] - marks[0], order[order.size - 1] - order[0])
  (part, whole) = if width == 0 { (1, 2) } else { (value - order[0], width) }
  2 * ((target - marks[0]) * whole - room * part).abs() <= whole
}

fn Request.targets_at(self, evenness: F64) -> List<Point> {
  Request { ..self, options: Options { ..@options, evenness } }.layout().targets
}

test "at evenness 0, the targets are the positions stretched over the grid" (seed: u32) {
  request = random_request(seed, 6, 36)
  centers = request.grid.cells.map(cell => request.center(cell))
  down = if request.options.y_axis is :down { 1 } else { -1 }
  xs = request.items.map(item => item.x.to_int() else panic("positions are small"))
  ys = request.items.map(item => down * (item.y.to_int() else panic("positions are small")))
  for i, target in request.targets_at(0.0) {
    expect is_stretched(target.x, centers.map(center => center.0), xs[i], xs)
    expect is_stretched(target.y, centers.map(center => center.1), ys[i], ys)
  }
}

// An evened position can lie a little outside the grid, and its target is then on the edge.
test "evenness takes a target that part of the way to its evened position" (seed: u32) {
  request = random_request(seed, 6, 36)
  centers = request.grid.cells.map(cell => request.center(cell))
  (from, to) = (request.targets_at(0.0), request.targets_at(1.0))
  for i, target in request.targets_at(0.25) {
    if centers.any(at => at.0 < to[i].x) and centers.any(at => at.0 > to[i].x) {
      expect (4 * target.x - 3 * from[i].x - to[i].x).abs() <= 4
    }

    if centers.any(at => at.1 < to[i].y) and centers.any(at => at.1 > to[i].y) {
      expect (4 * target.y - 3 * from[i].y - to[i].y).abs() <= 4
    }
  }
}

// The cells can be anywhere up to the largest coordinates, with any gaps between them.
test "any grid can be filled" (grid: Grid, options: Options, seed: u32) {
  var rng = random.new(seed)
  values = [0.0, -0.0, 1.0, F64.from_bits(1), 1e-300, 1e300, F64.max_value(), -F64.max_value()]
  count = rng.between(grid.cells.size / 2, grid.cells.size)
  items = List.filled_by(count, _ => Item {
    x: values[rng.below(values.size)],
    y: values[rng.below(values.size)],
    group: "all",
  })

  neighbors = List.filled_by(count / 2, i => (i, count - 1 - i))
  request = Request { items, grid, neighbors, options }
  layout = request.layout()
  expect layout.cells.size == count and request.allows(layout.cells)
  expect layout.lost_neighbors == request.lost(layout.cells)
  expect layout.strays == request.strays(layout.cells)
}
