// Checks that evenness 1 spreads the items over the whole grid, from what a caller can see.
import random
import tilegrid { Cell, Grid, Item, Shape }
import ./scatters { Hubs, Scatter, four_clusters, items_of, sheet }

type Form = full | notched | hollow | islands

// The scatters that the limits here were measured on.
type Kind = Scatter where it is :even | :bell | :clusters | :points

const hubs = Hubs { fewest: 1, most: 6, side: 9.0 }

fn grid_of(form: Form, shape: Shape, side: Size) -> Grid {
  cells = Grid.rectangle(shape, side, side).cells.filter(cell => {
    thirds = (cell.column * 3 / side, cell.row * 3 / side)
    match form {
      :full => true
      :notched => thirds.0 == 0 or thirds.1 == 2
      :hollow => thirds != (1, 1)
      :islands => thirds.0 != 1
    }
  })

  Grid { shape, cells }
}

// What part of the cells is in each ninth of a grid.
fn ninths(cells: [Cell], side: Size) -> List<F64> {
  var parts = List.filled(9, 0.0)
  for cell in cells {
    parts[cell.row * 3 / side * 3 + cell.column * 3 / side] += 1.0 / F64(cells.size)
  }

  parts
}

// Counting by quarters wouldn't notice items that huddle in the middle. A ninth's share can be only
// 11 items, and over 3,840 sheets it got from 44% to 149% of that share.
test "each ninth of a roomy grid gets from a third to five thirds of its share" (
  seed: u32,
  shape: Shape,
  form: Form,
  scatter: Kind,
) {
  var rng = random.new(seed)
  side = 3 * rng.between(6, 10)
  grid = grid_of(form, shape, side)
  count = rng.between(100, 180)
  parts = ninths(tilegrid.arrange(items_of(edit rng, scatter, count, hubs), grid).cells, side)
  for at, share in ninths(grid.cells.keys(), side) {
    expect share <= 3.0 * parts[at] <= 5.0 * share
  }
}

test "even a few items reach every third of a roomy grid, across and down" (
  seed: u32,
  shape: Shape,
  scatter: Kind,
) {
  var rng = random.new(seed)
  side = 3 * rng.between(2, 8)
  count = rng.between(12, 30)
  cells =
    tilegrid.arrange(items_of(edit rng, scatter, count, hubs), grid_of(:full, shape, side)).cells
  for third in 0..3 {
    expect cells.any(cell => cell.column * 3 / side == third)
    expect cells.any(cell => cell.row * 3 / side == third)
  }
}

// The test above found 19 items at one point, which stayed in a line on 24 by 24 hex columns.
test "items that coincide or are in a line don't stay in a line" {
  (across, down) = each((0.0, 0.0), (1.0, 0.0), (0.0, 1.0), (1.0, 1.0), (1.0, -1.0))
  items = List.filled_by(each(12, 19, 40, 100), i => Item { x: across * F64(i), y: down * F64(i) })
  cells = tilegrid.arrange(items, Grid.rectangle(each(Shape.all), 24, 24)).cells

  // A straight line passes through five of the ninths at the most.
  expect ninths(cells, 24).count(part => part > 0.0) >= 7
}

test "a row stays a row if it's very short, or its grid has no room for it" {
  (count, columns, rows) = each((4, 5, 5), (8, 24, 3))
  items = List.filled_by(count, i => Item { x: F64(i), y: 0.0 })
  cells = tilegrid.arrange(items, Grid.rectangle(:square, columns, rows)).cells
  expect cells.all(cell => cell.row == rows / 2) and cells.map(cell => cell.column).is_sorted()
}

fn level_line(count: Size) -> List<Item> { List.filled_by(count, i => Item { x: F64(i), y: 0.0 }) }

test "a level line reaches the top and bottom thirds of a rectangle that has room for it" {
  (count, shape, columns, rows, top, bottom) = each(
    (52, Shape.hex_rows, 100, 10, 3, 6),
    (5, :hex_rows, 21, 21, 7, 13),
    (6, :square, 7, 5, 1, 3),
  )
  cells = tilegrid.arrange(level_line(count), Grid.rectangle(shape, columns, rows)).cells
  expect cells.any(cell => cell.row <= top) and cells.any(cell => cell.row >= bottom)
}

test "a pinned line stays a line though it has room, and its targets are spread all the same" {
  items = List.filled_by(6, i => Item { x: F64(i), y: 0.0, pin: Cell { column: i, row: 2 } })
  grid = Grid.rectangle(:square, 7, 5)
  layout = tilegrid.arrange(items, grid)
  expect layout.cells == items.filter_map(item => item.pin)
  expect layout.targets == tilegrid.arrange(level_line(6), grid).targets
}

test "five items at one point reach all four outer thirds of 21 by 21 hexagons" {
  items = List.filled(5, Item { x: 0.0, y: 0.0 })
  cells = tilegrid.arrange(items, Grid.rectangle(:hex_columns, 21, 21)).cells
  expect cells.any(cell => cell.column <= 7) and cells.any(cell => cell.column >= 13)
  expect cells.any(cell => cell.row <= 6) and cells.any(cell => cell.row >= 14)
}

type Line = level | upright | point

// Whether parts of the cells are in both the first and the last third of a length.
fn reach_outer_thirds(coordinates: [Int], length: Int) -> Bool {
  coordinates.any(at => 3 * at < length) and coordinates.any(at => 3 * at > 2 * length)
}

fn expect_spread_if_roomy(line: Line, stops: [F64], grid: Grid) {
  items = stops.map(stop => Item {
    x: if line is :level { stop } else { 0.0 },
    y: if line is :upright { stop } else { 0.0 },
  })

  corners = tilegrid.arrange(items, grid).cells.flat_map(cell => grid.shape.corners(cell))
  (width, height) = (grid.extent().x, grid.extent().y)
  if line is not :upright and items.size * height >= 4 * width {
    expect reach_outer_thirds(corners.map(corner => Int(corner.y)), height)
  }

  if line is not :level and items.size * width >= 4 * height {
    expect reach_outer_thirds(corners.map(corner => Int(corner.x)), width)
  }
}

// The counts are near the least that has room, and a line's items may be uneven or coincide.
test "five or more items in a line reach both outer thirds of any rectangle that has room" (
  seed: u32,
  shape: Shape,
  line: Line,
) {
  var rng = random.new(seed)
  for _ in 0..8 {
    (long, short) = (rng.between(5, [12, 40, 150][rng.below(3)]), rng.between(1, 12))
    (columns, rows) = if rng.chance(0.5) { (long, short) } else { (short, long) }
    grid = Grid.rectangle(shape, columns, rows)
    (width, height) = (grid.extent().x, grid.extent().y)
    least = if line is :upright {
      (4 * height).ceil_div(width)
    } else {
      (4 * width).ceil_div(height)
    }

    count = max(5, least) + [0, 0, 1, rng.below(20)][rng.below(4)]
    if count > grid.cells.size { continue }
    (is_even, values) = (rng.chance(0.5), rng.between(2, 30))
    stops = List.filled_by(count, i => if is_even { F64(i) } else { 2.0.powi(rng.below(values)) })
    expect_spread_if_roomy(line, stops, grid)
  }
}

test "a few items reach both outer thirds of a very long rectangle" {
  (columns, rows) = each((111, 1), (435, 3), (3, 435))
  stops = List.filled_by(each(5..8), i => F64(i))
  expect_spread_if_roomy(each(Line.all), stops, Grid.rectangle(each(Shape.all), columns, rows))
}

test "100 scattered items use all four rows of a strip that's 100 cells long" {
  var rng = random.new(1)
  cells =
    tilegrid.arrange(items_of(edit rng, :even, 100, hubs), Grid.rectangle(:square, 100, 4)).cells
  for row in 0..4 { expect cells.count(cell => cell.row == row) >= 5 }
}

type Heading = across | down | slanted

// Returns the cells of one quarter of a strip, which is halved both along and across.
fn quarter_of_strip(heading: Heading, length: Size, width: Size, quarter: Size) -> List<Cell> {
  Grid.rectangle(:square, length / 2, width / 2).cells.map(cell => {
    along = cell.column + quarter % 2 * length / 2
    aside = cell.row + quarter / 2 * width / 2
    match heading {
      :across => Cell { column: along, row: aside }
      :down => Cell { column: aside, row: along }
      :slanted => Cell { column: along, row: along + aside }
    }
  })
}

// Seed 53 puts all the items at one point, on a slanted strip that has no room for a line of them.
// Items that coincide have to be spread even so.
test "however long a roomy grid is, each quarter of it gets 20% to 30% of the items" {
  var rng = random.new(each(0, 1, 2, 3, 4, 5, 6, 7, 53))
  (heading, scatter) = (each(Heading.all), each(Scatter.even, :bell, :clusters, :points))
  (length, width) = (2 * rng.between(50, 120), 2 * rng.between(3, 8))
  quarters = List.filled_by(4, quarter => quarter_of_strip(heading, length, width, quarter))
  grid = Grid { shape: Shape.all[rng.below(3)], cells: Set.of(quarters.flat_map(cells => cells)) }
  count = rng.between(250, 350)
  cells = tilegrid.arrange(items_of(edit rng, scatter, count, hubs), grid).cells
  for quarter in quarters {
    expect count * 20 <= cells.count(cell => quarter.has(cell)) * 100 <= count * 30
  }
}

// How many of the cells are in each quarter of a grid with an even side.
fn quarter_counts(cells: [Cell], side: Size) -> List<Int> {
  List.filled_by(
    4,
    quarter => cells.count(cell => cell.column * 2 / side + cell.row * 2 / side * 2 == quarter),
  )
}

test "400 items in clusters fill every quarter of a grid with spare cells" {
  layout = tilegrid.arrange(sheet(400, four_clusters), Grid.rectangle(:square, 22, 22))
  for count in quarter_counts(layout.cells, 22) { expect 90 <= count <= 110 }
}

type Huddle = clusters | line | points

test "however items huddle, each quarter of a roomy grid gets 20% to 30% of them" (
  seed: u32,
  shape: Shape,
  huddle: Huddle,
) {
  var rng = random.new(seed)
  side = 2 * rng.between(7, 15)
  corners = List.filled_by(rng.between(1, 6), _ => (rng.below(9000), rng.below(9000)))
  var items = sheet(rng.between(100, 180), corners)
  for i, edit item in items {
    match huddle {
      :clusters => {}
      :line => item.y = item.x
      :points =>
        (item.x, item.y) = (F64(corners[i % corners.size].0), F64(corners[i % corners.size].1))
    }
  }

  for count in quarter_counts(
    tilegrid.arrange(items, Grid.rectangle(shape, side, side)).cells,
    side,
  ) {
    expect items.size * 20 <= count * 100 <= items.size * 30
  }
}

test "items in a line are spread as widely as any" {
  items = List.filled_by(each(100..110), i => Item { x: F64(i), y: F64(i) })
  for count in quarter_counts(tilegrid.arrange(items, Grid.rectangle(:square, 20, 20)).cells, 20) {
    expect items.size * 20 <= count * 100 <= items.size * 30
  }
}
