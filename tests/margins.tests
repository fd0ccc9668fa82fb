// Checks that a grid which doesn't start at column 0 and row 0 only shifts the layout.
import random
import tilegrid { Cell, Grid, Item, Layout, Options, Outline, Point, Shape }
import ./model { Request, random_request }

fn five_items() -> List<Item> {
  [(9.0, 19.0), (12.0, 9.0), (16.0, 6.0), (5.0, 11.0), (15.0, 3.0)].map(((x, y)) => Item { x, y })
}

test "two dots before each line of a picture only move the layout two columns right" {
  plain = tilegrid.arrange(five_items(), Grid.rectangle(:square, 4, 4))
  shifted = tilegrid.arrange(five_items(), Grid.from_picture(:square, "..####\n".repeat(4)))
  expect shifted.cells == plain.cells.map(cell => Cell { ..cell, column: cell.column + 2 })
  expect shifted.targets.map(target => (target.x - 2000, target.y))
    == plain.targets.map(target => (Int(target.x), target.y))
  expect shifted.cost == plain.cost
}

fn far_off(cell: Cell) -> Cell {
  Cell { column: cell.column + 99_000, row: cell.row + 50_000 }
}

test "a grid that's far from the origin gets the same layout, on any shape" {
  grid = Grid.rectangle(each(Shape.all), 4, 4)
  plain = tilegrid.arrange(five_items(), grid)
  shifted = tilegrid.arrange(five_items(), Grid { ..grid, cells: Set.of(grid.cells.map(far_off)) })
  expect shifted.cells == plain.cells.map(far_off) and shifted.cost == plain.cost
}

// Shifts the grid and its pins by a drawn number of cells, which keeps the stagger of hexagons.
fn expect_only_a_shift(request: Request, edit rng: random.Rng) {
  (shape, reach) = (request.grid.shape, [4, 49_000][rng.below(2)])
  columns = rng.below(reach) * if shape is :hex_columns { 2 } else { 1 }
  rows = rng.below(reach) * if shape is :hex_rows { 2 } else { 1 }
  shift = Cell { column: columns, row: rows }
  (from, to) = (request.center(Cell { column: 0, row: 0 }), request.center(shift))
  offset = Point { x: to.0 - from.0, y: to.1 - from.1 }

  shifted = Request {
    ..request,
    items: request.items.map(item => Item {
      ..item,
      pin: item.pin.map(pin => shifted_cell(pin, shift)),
    }),
    grid: Grid { shape, cells: Set.of(request.grid.cells.map(cell => shifted_cell(cell, shift))) },
  }

  layout = request.layout()
  expect shifted.layout() == Layout {
    ..layout,
    cells: layout.cells.map(cell => shifted_cell(cell, shift)),
    cells_before_swaps: layout.cells_before_swaps.map(cell => shifted_cell(cell, shift)),
    targets: shifted_points(layout.targets, offset),
    outlines: layout.outlines.map(outline => Outline {
      ..outline,
      rings: outline.rings.map(ring => shifted_points(ring, offset)),
    }),
  }
}

fn shifted_cell(cell: Cell, shift: Cell) -> Cell {
  Cell { column: cell.column + shift.column, row: cell.row + shift.row }
}

fn shifted_points(points: [Point], shift: Point) -> List<Point> {
  points.map(point => Point { x: point.x + shift.x, y: point.y + shift.y })
}

test "shifting a grid and its pins shifts the layout, and changes nothing else" (seed: u32) {
  var rng = random.new(~seed)
  expect_only_a_shift(random_request(seed, 6, 36), edit rng)
}

// The search for a crowded placement starts from a sample, and here many placements are as cheap.
test "shifting a crowded or a long grid changes nothing else either" (seed: u32, shape: Shape) {
  var rng = random.new(seed)
  (columns, rows, count, evenness) = each((12, 12, 130, 0.0), (40, 3, 8, 1.0), (3, 30, 45, 1.0))
  items = List.filled_by(count, _ => Item { x: 9.0.powi(rng.below(5)), y: 9.0.powi(rng.below(5)) })
  grid = Grid.rectangle(shape, columns, rows)
  expect_only_a_shift(
    Request { items, grid, neighbors: [], options: Options { evenness } },
    edit rng,
  )
}
