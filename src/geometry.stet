// Where cells are, for claims to measure by. This shares no function and no constant with the code
// in shapes.stet, so that a slip there can't change both sides of a claim.
import ./shapes { Cell, Point, Shape }

pub spec fn center_of(shape: Shape, cell: Cell) -> Point {
  opaque

  match shape {
    :square => Point { x: 500 + 1000 * cell.column, y: 500 + 1000 * cell.row }
    :hex_rows => Point {
      x: (if cell.row % 2 == 0 { 500 } else { 1000 }) + 1000 * cell.column,
      y: 577 + 866 * cell.row,
    }
    :hex_columns => Point {
      x: 577 + 866 * cell.column,
      y: (if cell.column % 2 == 0 { 500 } else { 1000 }) + 1000 * cell.row,
    }
  }
}

pub spec fn squared_gap(from: Point, to: Point) -> Int {
  opaque

  claim result >= 0

  (across, down) = (to.x - from.x, to.y - from.y)
  across * across + down * down
}

// They're different cells, whose centers are at most a cell's width apart.
pub spec fn are_touching(shape: Shape, a: Cell, b: Cell) -> Bool {
  opaque

  a != b and squared_gap(center_of(shape, a), center_of(shape, b)) <= 1000 * 1000
}

// The point is in the cell's square or hexagon. A point on a border goes to the cell on its right,
// or if the border is level, to the one below.
pub spec fn covers(shape: Shape, cell: Cell, point: Point) -> Bool {
  opaque

  center = center_of(shape, cell)
  (x, y) = (point.x - center.x, point.y - center.y)
  match shape {
    :square => is_within(x, 500) and is_within(y, 500)
    :hex_rows => is_within(x, 500)
      and is_within(288 * x + 500 * y, 500 * 577)
      and is_within(288 * x - 500 * y, 500 * 577)
    :hex_columns => is_within(y, 500)
      and is_within(500 * x + 288 * y, 500 * 577)
      and is_within(500 * x - 288 * y, 500 * 577)
  }
}

spec fn is_within(offset: Int, reach: Int) -> Bool { -reach <= offset < reach }

// How many times the rings go clockwise around the point, less the times counterclockwise.
pub spec fn winding_number(rings: [List<Point>], point: Point) -> Int {
  rings.sum(ring => turns_around(ring, point))
}

// How many times a closed line through these corners goes clockwise around the point.
pub spec fn turns_around(ring: [Point], point: Point) -> Int {
  if ring.size == 0 { return 0 }
  crossings(ring, point) + crossing(ring[ring.size - 1], ring[0], point)
}

pub spec fn crossings(path: [Point], point: Point) -> Int {
  if path.size < 2 { return 0 }
  last = path.size - 1
  crossings(path[..last], point) + crossing(path[last - 1], path[last], point)
}

// This is 1 if a straight line passes down on the point's right, -1 if it passes up, and else 0.
pub spec fn crossing(from: Point, to: Point, point: Point) -> Int {
  opaque

  lean = (to.x - from.x) * (point.y - from.y) - (to.y - from.y) * (point.x - from.x)
  if from.y <= point.y < to.y and lean > 0 { return 1 }
  if to.y <= point.y < from.y and lean < 0 { -1 } else { 0 }
}

pub proof fn touching_is_mutual(shape: Shape, a: Cell, b: Cell) {
  claim are_touching(shape, a, b) == are_touching(shape, b, a)
}

pub proof fn a_cell_covers_its_center(shape: Shape, cell: Cell) {
  claim covers(shape, cell, center_of(shape, cell))
}

pub proof fn cells_never_overlap(shape: Shape, a: Cell, b: Cell, point: Point) {
  claim if covers(shape, a, point) and covers(shape, b, point) { a == b } by { cases shape }
}
