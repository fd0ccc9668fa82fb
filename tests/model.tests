// Compares layouts and moves with the slow model.
import tilegrid { Outline, Point }
import ./rings { turns_at_every_point, twice_the_area, winding }

test "no placement has less displacement than the one before the swaps" (seed: u32) {
  request = random_request(seed, 3, 5)
  layout = request.layout()
  placements = request.every_placement()
  expect placements.has(layout.cells_before_swaps)
  expect placements.map(cells => request.displacement(layout.targets, cells)).min()
    == request.displacement(layout.targets, layout.cells_before_swaps)
}

test "the cells, the report and the costs are as the spec says" (seed: u32) {
  request = random_request(seed, 6, 36)
  layout = request.layout()
  expect layout.cells.size == request.items.size and request.allows(layout.cells)
  expect layout.lost_neighbors.sorted() == request.lost(layout.cells)
  expect layout.strays == request.strays(layout.cells)
  expect layout.cost == request.cost(layout.targets, layout.cells)
  expect layout.cost_before_swaps == request.cost(layout.targets, layout.cells_before_swaps)
  expect layout.cost <= layout.cost_before_swaps
  expect request.penalties(layout.cells) <= request.penalties(layout.cells_before_swaps)
}

test "lost pairs are listed in the order in which they were first given" (seed: u32) {
  request = random_request(seed, 6, 36)
  layout = request.layout()
  expect layout.lost_neighbors == request.lost_as_given(layout.cells)
}

test "each group has an outline around its cells, with a clockwise ring for each piece" (
  seed: u32,
) {
  request = random_request(seed, 6, 36)
  expect_true_outlines(request, request.layout())
}

fn expect_true_outlines(request: Request, layout: Layout) {
  var groups = List<Text>()
  for group in request.items.filter_map(item => item.group) { groups.push_unique(group) }
  expect layout.outlines.map(outline => outline.group) == groups

  for outline in layout.outlines {
    members = request.members(outline.group, layout.cells)
    for cell in Grid.rectangle(request.grid.shape, 7, 7).cells {
      (x, y) = request.center(cell)
      expect winding(outline.rings, Point { x, y }) == Int(members.has(cell))
    }

    clockwise = outline.rings.count(ring => twice_the_area(ring) > 0)
    expect clockwise == request.pieces(members).size
    expect (clockwise == 1) == layout.strays.all(i => request.items[i].group != outline.group)
    expect outline.rings.all(ring => ring.size >= 4 and turns_at_every_point(ring))
  }
}

test "no swap is left that would join a lost pair at a lower cost" (seed: u32) {
  request = random_request(seed, 4, 12)
  layout = request.layout()
  for (mover, partner) in layout.lost_neighbors.flat_map(((a, b)) => [(a, b), (b, a)]) {
    for to in request.grid.cells {
      if not request.touch(to, layout.cells[partner]) { continue }
      swapped = after_swap(layout.cells, mover, to)
      if request.allows(swapped) { expect request.cost(layout.targets, swapped) >= layout.cost }
    }
  }
}

test "if strays have a price, no swap is left that would bring one in at a lower cost" (seed: u32) {
  var request = random_request(seed, 5, 25)
  request.options.stray_cost = each(1, 1_500_000, 100_000_000)
  layout = request.layout()
  for stray in request.strays(layout.cells) {
    main = request.main_piece(request.items[stray].group else panic("it's a stray"), layout.cells)
    for to in request.grid.cells {
      if not main.any(cell => request.touch(cell, to)) { continue }
      swapped = after_swap(layout.cells, stray, to)
      if request.allows(swapped) { expect request.cost(layout.targets, swapped) >= layout.cost }
    }
  }
}

test "each move of a series is as the spec says, or is refused for breaking a rule" (seed: u32) {
  request = random_request(seed, 6, 36)
  arranged = request.layout()
  var rng = random.new(~seed), layout = arranged
  for _ in 0..12 {
    item = rng.below(request.items.size)
    to = Cell { column: rng.below(6), row: rng.below(6) }
    cells = after_swap(layout.cells, item, to)
    if not request.allows(cells) {
      expect request.move(layout, item, to) fails :cell_not_allowed(_) | :pinned(_)
      continue
    }

    moved = request.move(layout, item, to)
    expect_true_outlines(request, moved)
    expect moved == Layout {
      ..arranged,
      cells,
      outlines: moved.outlines,
      lost_neighbors: request.lost_as_given(cells),
      strays: request.strays(cells),
      cost: request.cost(arranged.targets, cells),
    }

    expect request.move(moved, item, to) == moved
    expect request.move(moved, item, layout.cells[item]) == layout
    layout = moved
  }
}

// The cells and targets can be anywhere up to the largest coordinates, and the reports are false.
test "a move in a made-up layout is only refused if two items share a cell" (
  made_up: Layout,
  tiles: List<(Cell, Point)>,
  spare: List<Cell>,
  shape: Shape,
  options: Options,
  to: Cell,
) {
  cells = tiles.map(tile => tile.0)
  layout = Layout {
    ..made_up,
    cells,
    cells_before_swaps: cells,
    targets: tiles.map(tile => tile.1),
  }

  request = Request {
    items: List.filled(cells.size, Item { x: 0.0, y: 0.0, group: "all" }),
    grid: Grid { shape, cells: Set.of(cells + spare + [to]) },
    neighbors: List.filled_by(cells.size / 2, i => (i, cells.size - 1 - i)),
    options,
  }

  for item in 0..min(cells.size, 3) {
    if request.allows(cells) {
      moved = request.move(layout, item, to)
      expect moved.cells == after_swap(cells, item, to)
      expect moved.lost_neighbors == request.lost(moved.cells)
      expect moved.strays == request.strays(moved.cells)
    } else if request.grid.cells.size < cells.size {
      expect request.move(layout, item, to) fails :too_few_cells(_, _)
    } else {
      expect request.move(layout, item, to) fails :shared_cell(_, _)
    }
  }
}

// Whether a target is as far along the centers as its value is along the values, to the nearest
// unit.
fn is_stretched(target: Int, centers: [Int], value: Int, values: [Int]) -> Bool {
  (marks, order) = (centers.sorted(), values.sorted())
  (room, width) = (marks[marks.size - 1] - marks[0], order[order.size - 1] - order[0])
  (part, whole) = if width == 0 { (1, 2) } else { (value - order[0], width) }
  2 * ((target - marks[0]) * whole - room * part).abs() <= whole
}

fn Request.targets_at(self, evenness: F64) -> List<Point> {
  Request { ..self, options: Options { ..@options, evenness } }.layout().targets
}

test "at evenness 0, the targets are the positions stretched over the grid" (seed: u32) {
  request = random_request(seed, 6, 36)
  centers = request.grid.cells.map(cell => request.center(cell))
  down = if request.options.y_axis is :down { 1 } else { -1 }
  xs = request.items.map(item => item.x.to_int() else panic("positions are small"))
  ys = request.items.map(item => down * (item.y.to_int() else panic("positions are small")))
  for i, target in request.targets_at(0.0) {
    expect is_stretched(target.x, centers.map(center => center.0), xs[i], xs)
    expect is_stretched(target.y, centers.map(center => center.1), ys[i], ys)
  }
}

// An evened position can lie a little outside the grid, and its target is then on the edge.
test "evenness takes a target that part of the way to its evened position" (seed: u32) {
  request = random_request(seed, 6, 36)
  centers = request.grid.cells.map(cell => request.center(cell))
  (from, to) = (request.targets_at(0.0), request.targets_at(1.0))
  for i, target in request.targets_at(0.25) {
    if centers.any(at => at.0 < to[i].x) and centers.any(at => at.0 > to[i].x) {
      expect (4 * target.x - 3 * from[i].x - to[i].x).abs() <= 4
    }

    if centers.any(at => at.1 < to[i].y) and centers.any(at => at.1 > to[i].y) {
      expect (4 * target.y - 3 * from[i].y - to[i].y).abs() <= 4
    }
  }
}

test "pins, groups and neighbors never shift a target" (seed: u32) {
  request = random_request(seed, 6, 36)
  items = request.items.map(item => Item { x: item.x, y: item.y })
  expect Request { ..request, items, neighbors: [] }.layout().targets == request.layout().targets
}

test "groups and their price never change the targets or the cells before the swaps" (seed: u32) {
  request = random_request(seed, 6, 36)
  items = request.items.map(item => Item { ..item, group: none })
  plain =
    Request { ..request, items, options: Options { ..request.options, stray_cost: 0 } }.layout()
  layout = request.layout()
  expect layout.targets == plain.targets and layout.cells_before_swaps == plain.cells_before_swaps
}

test "at a stray cost of 0, groups change nothing but the outlines and the strays" (seed: u32) {
  var request = random_request(seed, 6, 36)
  request.options.stray_cost = 0
  items = request.items.map(item => Item { ..item, group: none })
  expect Request { ..request, items }.layout()
    == Layout { ..request.layout(), outlines: [], strays: [] }
}

// These scales and shifts are exact in floats, so even ties come out the same.
test "an axis's units, its origin and which way y grows make no difference" (seed: u32) {
  request = random_request(seed, 6, 36)
  items =
    request.items.map(item => Item { ..item, x: item.x * 1024.0 - 3000.0, y: 7.0 - item.y / 64.0 })
  options = Options {
    ..request.options,
    y_axis: if request.options.y_axis is :up { :down } else { :up },
  }

  expect Request { ..request, items, options }.layout() == request.layout()
}

test "at evenness 1, items fill a single row or column in the order of their positions" (
  seed: u32,
  is_row: Bool,
) {
  var rng = random.new(seed), ranks = List.filled_by(rng.between(1, 40), i => i)
  rng.shuffle(edit ranks)
  items = ranks.map(rank => {
    (along, aside) = (1.5.powi(rank), rng.float())
    if is_row { Item { x: along, y: aside } } else { Item { x: aside, y: along } }
  })

  (columns, rows) = if is_row { (items.size, 1) } else { (1, items.size) }
  cells = tilegrid.arrange(items, Grid.rectangle(:square, columns, rows)).cells
  expect cells.map(cell => cell.column + cell.row) == ranks
}

test "the order of a grid's cells makes no difference" (seed: u32) {
  request = random_request(seed, 5, 25)
  grid = Grid { shape: request.grid.shape, cells: Set.of(request.grid.cells.keys().reversed()) }
  expect Request { ..request, grid }.layout() == request.layout()
}

// On a block with a long tail, the least rounding error can change a layout.
test "the order of a long grid's cells makes no difference" (seed: u32, shape: Shape) {
  var rng = random.new(seed)
  tail = Grid.rectangle(shape, rng.between(40, 90), 1)
  grid = Grid { shape, cells: Grid.rectangle(shape, 8, 8).cells.union(tail.cells) }
  items = List.filled_by(rng.between(50, 90), _ => Item { x: rng.float(), y: rng.float() })
  var cells = grid.cells.keys()
  rng.shuffle(edit cells)
  expect tilegrid.arrange(items, Grid { shape, cells: Set.of(cells) })
    == tilegrid.arrange(items, grid)
}

// Shifts the grid and its pins by a drawn number of cells, which keeps the stagger of hexagons.
fn expect_only_a_shift(request: Request, edit rng: random.Rng) {
  (shape, reach) = (request.grid.shape, [4, 49_000][rng.below(2)])
  columns = rng.below(reach) * if shape is :hex_columns { 2 } else { 1 }
  rows = rng.below(reach) * if shape is :hex_rows { 2 } else { 1 }
  shift = Cell { column: columns, row: rows }
  (from, to) = (request.center(Cell { column: 0, row: 0 }), request.center(shift))
  offset = Point { x: to.0 - from.0, y: to.1 - from.1 }

  shifted = Request {
    ..request,
    items: request.items.map(item => Item {
      ..item,
      pin: item.pin.map(pin => shifted_cell(pin, shift)),
    }),
    grid: Grid { shape, cells: Set.of(request.grid.cells.map(cell => shifted_cell(cell, shift))) },
  }

  layout = request.layout()
  expect shifted.layout() == Layout {
    ..layout,
    cells: layout.cells.map(cell => shifted_cell(cell, shift)),
    cells_before_swaps: layout.cells_before_swaps.map(cell => shifted_cell(cell, shift)),
    targets: shifted_points(layout.targets, offset),
    outlines: layout.outlines.map(outline => Outline {
      ..outline,
      rings: outline.rings.map(ring => shifted_points(ring, offset)),
    }),
  }
}

fn shifted_cell(cell: Cell, shift: Cell) -> Cell {
  Cell { column: cell.column + shift.column, row: cell.row + shift.row }
}

fn shifted_points(points: [Point], shift: Point) -> List<Point> {
  points.map(point => Point { x: point.x + shift.x, y: point.y + shift.y })
}

test "shifting a grid and its pins shifts the layout, and changes nothing else" (seed: u32) {
  var rng = random.new(~seed)
  expect_only_a_shift(random_request(seed, 6, 36), edit rng)
}

// The search for a crowded placement starts from a sample, and here many placements are as cheap.
test "shifting a crowded or a long grid changes nothing else either" (seed: u32, shape: Shape) {
  var rng = random.new(seed)
  (columns, rows, count, evenness) = each((12, 12, 130, 0.0), (40, 3, 8, 1.0), (3, 30, 45, 1.0))
  items = List.filled_by(count, _ => Item { x: 9.0.powi(rng.below(5)), y: 9.0.powi(rng.below(5)) })
  grid = Grid.rectangle(shape, columns, rows)
  expect_only_a_shift(
    Request { items, grid, neighbors: [], options: Options { evenness } },
    edit rng,
  )
}

test "a scatter that's already a grid keeps its shape" (seed: u32, shape: Shape) {
  var rng = random.new(seed)
  grid = Grid.rectangle(shape, rng.between(1, 7), rng.between(1, 7))
  var cells = grid.cells.keys()
  rng.shuffle(edit cells)
  items = cells.map(cell => Item {
    x: F64(shape.center(cell).x) * 3.0,
    y: F64(shape.center(cell).y) - 9.0,
  })

  expect tilegrid.arrange(items, grid, options: Options { evenness: rng.float() }).cells == cells
}

// Items that are nearly level can end up either way around, so this counts over many scatters.
test "on a grid with spare cells, at most a tenth of all directions are reversed" {
  (side, count) = each((2, 3), (3, 3), (3, 5), (3, 7), (4, 6), (6, 20))
  var rng = random.new(1), reversed = 0, directions = 0
  for trial in 0..90 {
    shape = Shape.all[trial % 3]
    items = List.filled_by(count, _ => Item { x: rng.float(), y: rng.float() })
    cells = tilegrid.arrange(items, Grid.rectangle(shape, side, side)).cells
    centers = cells.map(cell => shape.center(cell))
    directions += count * (count - 1)
    for i, a in items {
      for j, b in items {
        if a.x < b.x and centers[i].x > centers[j].x { reversed += 1 }
        if a.y < b.y and centers[i].y > centers[j].y { reversed += 1 }
      }
    }
  }

  expect reversed <= directions / 10
}

test "any finite positions can be arranged" (
  positions: List<(F64, F64)>,
  shape: Shape,
  options: Options,
) {
  items = positions.map(((x, y)) => Item { x, y })
  grid = Grid.rectangle(shape, 4, items.size.ceil_div(4))
  if items.all(item => item.x.is_finite() and item.y.is_finite()) {
    expect Set.of(tilegrid.arrange(items, grid, options: options).cells).size == items.size
  } else {
    expect tilegrid.arrange(items, grid, options: options) fails :not_finite(_)
  }
}

// The cells can be anywhere up to the largest coordinates, with any gaps between them.
test "any grid can be filled" (grid: Grid, options: Options, seed: u32) {
  var rng = random.new(seed)
  values = [0.0, -0.0, 1.0, F64.from_bits(1), 1e-300, 1e300, F64.max_value(), -F64.max_value()]
  count = rng.between(grid.cells.size / 2, grid.cells.size)
  items = List.filled_by(count, _ => Item {
    x: values[rng.below(values.size)],
    y: values[rng.below(values.size)],
    group: "all",
  })

  neighbors = List.filled_by(count / 2, i => (i, count - 1 - i))
  request = Request { items, grid, neighbors, options }
  layout = request.layout()
  expect layout.cells.size == count and request.allows(layout.cells)
  expect layout.lost_neighbors == request.lost(layout.cells)
  expect layout.strays == request.strays(layout.cells)
}

// A pair is backward if it loses its order on one axis without keeping it on the other.
test "before the swaps, two items are only backward if trading their cells would add displacement" (
  seed: u32,
) {
  base = each(1.1, 100.0)
  var request = random_request(seed, 6, 36)
  for edit item in request.items { (item.x, item.y) = (base.pow(item.x), base.pow(item.y)) }
  layout = request.layout()
  cells = layout.cells_before_swaps
  y_sign = if request.options.y_axis is :down { 1.0 } else { -1.0 }
  for i, a in request.items {
    for j, b in request.items[..i] {
      (from, to) = (request.center(cells[i]), request.center(cells[j]))
      across = (b.x - a.x) * F64(to.0 - from.0)
      down = (b.y - a.y) * y_sign * F64(to.1 - from.1)
      if min(across, down) >= 0.0 or max(across, down) > 0.0 { continue }

      var traded = copy cells
      traded.swap(i, j)
      if request.allows(traded) {
        expect request.displacement(layout.targets, traded)
          > request.displacement(layout.targets, cells)
      }
    }
  }
}
