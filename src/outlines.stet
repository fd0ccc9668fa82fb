// Traces the borders of groups of cells.
import ./placements { Item }
import ./shapes { Cell, Point, Shape, Side }

// Each ring is the corners of a closed line, whose first point isn't repeated at its end. A ring
// runs clockwise around a piece of the group, and counterclockwise around a hole.
pub data Outline { group: Text, rings: List<List<Point>> }

// One side of one cell.
type Edge { cell: Cell, side: Side }

// Returns an outline for each group, in the order of their first items.
pub fn outline_groups(items: [Item], shape: Shape, cells: [Cell]) -> List<Outline> {
  require cells.size == items.size

  var groups = Map<Text, Set<Cell>>()
  for i, item in items {
    if item.group is some(group) { groups.get_or_insert(group, Set()).add(cells[i]) }
  }

  groups.map((group, members) => Outline { group, rings: rings_around(shape, members) })
}

fn rings_around(shape: Shape, members: Set<Cell>) -> List<List<Point>> {
  var border = List<Edge>()
  for cell in members {
    for side in 0..shape.side_count() {
      edge = Edge { cell, side }
      if member_across(shape, members, edge) is none { border.push(edge) }
    }
  }

  var untraced = Set.of(border), rings = List<List<Point>>()
  for start in border {
    var edge = start, ring = List<Point>()
    while untraced.swap_remove(edge) {
      decreases untraced.size

      next = next_edge(shape, members, edge)

      // Two edges with the same side are in a straight line, and have no corner between them.
      if next.side != edge.side { ring.push(shape.corner(next.cell, next.side)) }
      edge = next
    }

    if not ring.is_empty() { rings.push(ring) }
  }

  rings
}

fn member_across(shape: Shape, members: Set<Cell>, edge: Edge) -> Cell? {
  cell = try shape.across(edge.cell, edge.side)
  if members.has(cell) { cell } else { none }
}

// Returns the edge of the border that starts where this one ends. It turns about that corner only
// through cells that share a side, so squares that meet at just a corner are separate pieces.
fn next_edge(shape: Shape, members: Set<Cell>, edge: Edge) -> Edge {
  sides = shape.side_count()
  var next = Edge { cell: edge.cell, side: (edge.side + 1) % sides }

  // At most four cells meet at a corner. One is the edge's own, and one is outside the group.
  for _ in 0..2 {
    cell = member_across(shape, members, next) else break
    next = Edge { cell, side: (next.side + sides / 2 + 1) % sides }
  }

  next
}
