// The geometry of square and hexagonal cells. All of it is in whole units, so that costs compare
// exactly and cells that touch have the very same corners.
import ./geometry {
  are_touching, center_of, covers, crossing, crossings, squared_gap, turns_around,
}

// The distance between the centers of two cells that are side by side.
pub const cell_width = 1000

// A hexagon's corners are 577 units from its center. Its sides are as long, so the lines of a
// honeycomb are one and a half times that far apart.
const hex_radius = 577
const hex_pitch = 866

// The limit keeps squared distances, and the prices that are added to them, well inside 64 bits.
pub const max_span = 100_000

pub type Coordinate = Int where 0 <= it < max_span
pub type Units = Int where 0 <= it <= (max_span + 1) * cell_width

// Column 0 is on the left, and row 0 is at the top.
pub data Cell { column: Coordinate, row: Coordinate }

// A place in the drawing of a grid, measured from its top left corner.
pub data Point { x: Units, y: Units }

// In hex_rows the hexagons point up, and odd rows are half a cell to the right. In hex_columns they
// have flat tops, and odd columns are half a cell lower.
pub type Shape = square | hex_rows | hex_columns

// Sides are numbered clockwise, and side n runs from corner n to the next one. A square has only
// the first four.
pub type Side = Int where 0 <= it < 6

// The same point, measured from an origin that's above it and to its left.
internal fn Point.seen_from(self, origin: Point) -> Point {
  Point { x: @x - origin.x, y: @y - origin.y }
}

pub fn squared_distance(a: Point, b: Point) -> Int {
  claim result == squared_gap(a, b)

  (a.x - b.x) * (a.x - b.x) + (a.y - b.y) * (a.y - b.y)
}

pub fn Shape.center(self, cell: Cell) -> Point {
  claim result == center_of(self, cell)

  half = cell_width / 2
  match self {
    :square => Point { x: cell.column * cell_width + half, y: cell.row * cell_width + half }
    :hex_rows => Point {
      x: cell.column * cell_width + half + cell.row % 2 * half,
      y: cell.row * hex_pitch + hex_radius,
    }
    :hex_columns => Point {
      x: cell.column * hex_pitch + hex_radius,
      y: cell.row * cell_width + half + cell.column % 2 * half,
    }
  }
}

// Whether two cells share a side. A cell doesn't touch itself.
pub fn Shape.touches(self, a: Cell, b: Cell) -> Bool {
  claim result == are_touching(self, a, b)

  proof within_one_cell(@center(a).x - @center(b).x, @center(a).y - @center(b).y)

  columns = b.column - a.column
  rows = b.row - a.row
  match self {
    :square => columns.abs() + rows.abs() == 1
    :hex_rows => is_hex_step(columns, rows, a.row)
    :hex_columns => is_hex_step(rows, columns, a.column)
  }
}

// Whether a move along and across the lines of a honeycomb leads to a touching cell.
fn is_hex_step(along: Int, across: Int, from_line: Coordinate) -> Bool {
  if across == 0 { return along is -1 | 1 }
  across is -1 | 1 and (along == from_line % 2 or along == from_line % 2 - 1)
}

internal fn Shape.side_count(self) -> Int {
  if self is :square { 4 } else { 6 }
}

// Returns the cell on the other side, or none if that's outside the range of coordinates.
internal fn Shape.across(self, cell: Cell, side: Side) -> Cell? {
  require side < @side_count()

  row_shift = cell.row % 2
  column_shift = cell.column % 2
  (columns, rows) = match self {
    :square => [(0, -1), (1, 0), (0, 1), (-1, 0)][side]
    :hex_rows => [
      (row_shift, -1),
      (1, 0),
      (row_shift, 1),
      (row_shift - 1, 1),
      (-1, 0),
      (row_shift - 1, -1),
    ][side]
    :hex_columns => [
      (0, -1),
      (1, column_shift - 1),
      (1, column_shift),
      (0, 1),
      (-1, column_shift),
      (-1, column_shift - 1),
    ][side]
  }

  Cell { column: try Coordinate.of(cell.column + columns), row: try Coordinate.of(cell.row + rows) }
}

// Returns the corner at which a side starts.
internal fn Shape.corner(self, cell: Cell, side: Side) -> Point {
  require side < @side_count()

  half = cell_width / 2
  far = hex_radius
  near = hex_pitch - hex_radius
  (x, y) = match self {
    :square => [(-half, -half), (half, -half), (half, half), (-half, half)][side]
    :hex_rows =>
      [(0, -far), (half, -near), (half, near), (0, far), (-half, near), (-half, -near)][side]
    :hex_columns =>
      [(-near, -half), (near, -half), (far, 0), (near, half), (-near, half), (-far, 0)][side]
  }

  center = @center(cell)
  Point { x: center.x + x, y: center.y + y }
}

// Returns a cell's corners, clockwise.
pub fn Shape.corners(self, cell: Cell) -> List<Point> {
  claim every point: Point {
    turns_around(result, point) == Int(covers(self, cell, point))
  }

  ring = List.filled_by(@side_count(), side => @corner(cell, side))
  prove every point: Point { turns_around(ring, point) == Int(covers(self, cell, point)) } by {
    sides_go_around_their_cell(self, cell, point)
    unfold crossings(ring, point) 6
  }

  ring
}

// Going across a cell's sides reaches all the cells that touch it, and no others.
internal proof fn sides_lead_to_touching_cells(shape: Shape, cell: Cell, other: Cell) {
  claim are_touching(shape, cell, other)
    == any side in 0..shape.side_count() { shape.across(cell, side) == other }

  prove shape.touches(cell, other)
    == (shape.across(cell, 0) == other
      or shape.across(cell, 1) == other
      or shape.across(cell, 2) == other
      or shape.across(cell, 3) == other
      or (shape is not :square
        and (shape.across(cell, 4) == other or shape.across(cell, 5) == other)))
}

internal spec fn side_crossing(shape: Shape, cell: Cell, side: Int, point: Point) -> Int {
  opaque

  if not 0 <= side < shape.side_count() { return 0 }
  next = if side + 1 == shape.side_count() { 0 } else { side + 1 }
  crossing(shape.corner(cell, side), shape.corner(cell, next), point)
}

internal proof fn sides_go_around_their_cell(shape: Shape, cell: Cell, point: Point) {
  claim side_crossing(shape, cell, 0, point)
        + side_crossing(shape, cell, 1, point)
        + side_crossing(shape, cell, 2, point)
        + side_crossing(shape, cell, 3, point)
        + side_crossing(shape, cell, 4, point)
        + side_crossing(shape, cell, 5, point)
      == Int(covers(shape, cell, point)) by {
    cases shape
  }
}

// These bounds take the squares out of the claim of `touches`.
proof fn within_one_cell(x: Int, y: Int) {
  claim if x.abs() > 1000 or y.abs() > 1000 { x * x + y * y > 1_000_000 }
  claim if x.abs() >= 1000 and y != 0 { x * x + y * y > 1_000_000 }
  claim if y.abs() >= 1000 and x != 0 { x * x + y * y > 1_000_000 }
  claim if x.abs() <= 1000 and y == 0 { x * x + y * y <= 1_000_000 }
  claim if y.abs() <= 1000 and x == 0 { x * x + y * y <= 1_000_000 }
  claim if x.abs() == 500 and y.abs() == 866 { x * x + y * y <= 1_000_000 }
  claim if y.abs() == 500 and x.abs() == 866 { x * x + y * y <= 1_000_000 }
}
