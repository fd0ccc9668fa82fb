// Where cells are, for claims to measure by. This shares no function and no constant with the code
// in shapes.stet, so that a slip there can't change both sides of a claim.
import ./shapes { Cell, Point, Shape }

pub spec fn center_of(shape: Shape, cell: Cell) -> Point {
  opaque

  match shape {
    :square => Point { x: 500 + 1000 * cell.column, y: 500 + 1000 * cell.row }
    :hex_rows => Point {
      x: (if cell.row % 2 == 0 { 500 } else { 1000 }) + 1000 * cell.column,
      y: 577 + 866 * cell.row,
    }
    :hex_columns => Point {
      x: 577 + 866 * cell.column,
      y: (if cell.column % 2 == 0 { 500 } else { 1000 }) + 1000 * cell.row,
    }
  }
}

pub spec fn squared_gap(from: Point, to: Point) -> Int {
  opaque

  claim result >= 0

  (across, down) = (to.x - from.x, to.y - from.y)
  across * across + down * down
}

// They're different cells, whose centers are at most a cell's width apart.
pub spec fn are_touching(shape: Shape, a: Cell, b: Cell) -> Bool {
  opaque

  a != b and squared_gap(center_of(shape, a), center_of(shape, b)) <= 1000 * 1000
}
