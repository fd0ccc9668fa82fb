// Traces the borders of groups of cells.
part proofs/borders, proofs/rings

import ./geometry { cells_never_overlap, covers, crossing, crossings, turns_around, winding_number }
import ./groups { Groups }
import ./placements { Item }
import ./regions { a_region_has_its_members, are_the_groups, region_of }
import ./shapes { Cell, Point, Shape, Side, side_crossing, sides_go_around_their_cell }

// Each ring is the corners of a closed line, whose first point isn't repeated at its end. A ring
// runs clockwise around a piece of the group, and counterclockwise around a hole.
pub data Outline { group: Text, rings: List<List<Point>> }

// One side of one cell.
type Edge { cell: Cell, side: Side }

// Each group has one outline, in the order of their first items, and there are no others.
pub spec fn are_one_per_group(items: [Item], outlines: [Outline]) -> Bool {
  are_the_groups(items, outlines.map(outline => outline.group))
}

// The outline goes once around each point in its group's cells, and around no other point.
pub spec fn encloses_its_group(
  items: [Item],
  shape: Shape,
  cells: [Cell],
  outline: Outline,
) -> Bool {
  opaque

  every point: Point {
    winding_number(outline.rings, point) == Int(any i, item in items {
      item.group == outline.group and i < cells.size and covers(shape, cells[i], point)
    })
  }
}

// Returns an outline for each group, in the order of their first items.
pub fn outline_groups(groups: Groups) -> List<Outline> {
  proved require are_the_groups(groups.items, groups.pieces.keys())

  spec items = groups.items
  spec shape = groups.shape
  spec cells = groups.cells
  claim are_one_per_group(items, result)
  claim every outline in result { encloses_its_group(items, shape, cells, outline) }

  outlines =
    groups.pieces.map((group, own) => Outline { group, rings: rings_around(own.shape, own.region) })
  prove every outline in outlines { encloses_its_group(items, shape, cells, outline) } by {
    enclosing_a_region_encloses_its_group(items, shape, cells, outline)
  }

  outlines
}

fn rings_around(shape: Shape, region: [Cell]) -> List<List<Point>> {
  claim every point: Point {
    winding_number(result, point) == Int(any_covers(shape, region, point))
  }

  members = Set.of(region)
  prove every point: Point {
    any_covers(shape, members.keys(), point) == any_covers(shape, region, point)
  }

  border = border_of(shape, members)
  var untraced = Set.of(border), rings = List<List<Point>>()
  prove every point: Point {
    edge_crossings(shape, untraced.keys(), point) == edge_crossings(shape, border, point)
  } by {
    same_edges_cross_alike(shape, untraced.keys(), border, point)
  }

  for at, start in border {
    invariant are_whole_rings(shape, members, untraced)
    invariant every done in 0..at { not untraced.has(border[done]) }
    invariant every point: Point {
      winding_number(rings, point) + edge_crossings(shape, untraced.keys(), point)
        == edge_crossings(shape, border, point)
    }

    if untraced.has(start) { rings.push(trace_ring(shape, members, start, edit untraced)) }
  }

  prove every edge in untraced { border.has(edge) }
  prove untraced.size == 0
  rings
}

// Follows the border from one edge until it's back there, and takes those edges out of `untraced`.
fn trace_ring(
  shape: Shape,
  members: Set<Cell>,
  start: Edge,
  edit untraced: Set<Edge>,
) -> List<Point> {
  proved require are_whole_rings(shape, members, untraced), untraced.has(start)
  claim are_whole_rings(shape, members, untraced), not untraced.has(start)
  claim every left in untraced { (old untraced).has(left) }
  claim every point: Point {
    turns_around(result, point) + edge_crossings(shape, untraced.keys(), point)
      == edge_crossings(shape, (old untraced).keys(), point)
  }

  var edge = start, ring = List<Point>()
  while untraced.has(edge) {
    decreases untraced.size
    invariant is_partly_traced(shape, members, untraced, start, edge)

    // So a corner that's left out is in the middle of a straight line.
    invariant runs_between(shape, ring, start, edge)

    // The path so far stands in for the edges that were taken out.
    invariant every point: Point {
      path_crossings(shape, start, ring, edge, point)
          + edge_crossings(shape, untraced.keys(), point)
        == edge_crossings(shape, (old untraced).keys(), point)
    }

    spec before = untraced
    untraced.swap_remove(edge)
    next = next_edge(shape, members, edge)
    proof tracing_moves_on(shape, members, before, untraced, start, edge)
    proof an_edge_joins_the_path(shape, members, start, ring, edge)

    // Two edges with the same side are in a straight line, and have no corner between them.
    if next.side != edge.side { ring.push(shape.corner(next.cell, next.side)) }
    edge = next
  }

  proof the_path_closes(shape, start, ring)
  ring
}

// Returns the sides that have a member on just one side of them.
fn border_of(shape: Shape, members: Set<Cell>) -> List<Edge> {
  claim result.all_distinct(edge => edge)
  claim every edge: Edge { result.has(edge) == is_on_border(shape, members, edge) }
  claim every point: Point {
    edge_crossings(shape, result, point) == Int(any_covers(shape, members.keys(), point))
  }

  cells = members.keys()
  var border = List<Edge>()
  for at, cell in cells {
    invariant border.all_distinct(edge => edge)
    invariant every edge: Edge {
      border.has(edge) == (cells[..at].has(edge.cell) and is_on_border(shape, members, edge))
    }

    invariant every point: Point {
      edge_crossings(shape, border, point)
        == cells[..at].sum(done => outer_crossings(shape, members, done, 6, point))
    }

    border.extend(outer_edges(shape, members, cell))
  }

  prove every point: Point {
    edge_crossings(shape, border, point) == Int(any_covers(shape, cells, point))
  } by {
    inner_sides_cancel(shape, members, cells, point)
  }

  border
}

fn outer_edges(shape: Shape, members: Set<Cell>, cell: Cell) -> List<Edge> {
  proved require members.has(cell)
  claim result.all_distinct(edge => edge)
  claim every edge: Edge {
    result.has(edge) == (edge.cell == cell and is_on_border(shape, members, edge))
  }

  claim every point: Point {
    edge_crossings(shape, result, point) == outer_crossings(shape, members, cell, 6, point)
  }

  var outer = List<Edge>()
  for side in 0..shape.side_count() {
    invariant outer.all_distinct(edge => edge)
    invariant every edge: Edge {
      outer.has(edge)
        == (edge.cell == cell and edge.side < side and is_on_border(shape, members, edge))
    }

    invariant every point: Point {
      edge_crossings(shape, outer, point) == outer_crossings(shape, members, cell, side, point)
    }

    edge = Edge { cell, side }
    if member_across(shape, members, edge) is none { outer.push(edge) }
  }

  outer
}

fn member_across(shape: Shape, members: Set<Cell>, edge: Edge) -> Cell? {
  cell = try shape.across(edge.cell, edge.side)
  if members.has(cell) { cell } else { none }
}

// Returns the edge of the border that starts where this one ends. It turns about that corner only
// through cells that share a side, so squares that meet at just a corner are separate pieces.
fn next_edge(shape: Shape, members: Set<Cell>, edge: Edge) -> Edge {
  claim result == successor(shape, members, edge)

  sides = shape.side_count()
  var next = Edge { cell: edge.cell, side: (edge.side + 1) % sides }

  // At most four cells meet at a corner. One is the edge's own, and one is outside the group.
  for _ in 0..2 {
    cell = member_across(shape, members, next) else break
    next = Edge { cell, side: (next.side + sides / 2 + 1) % sides }
  }

  next
}
