// Why the rings go around the same points as the border does. Each edge of the border leads to
// another, and no two lead to the same one, so a trace can only end where it began. The corners
// that it leaves out are in the middle of straight lines.
part of outlines

// The edge that `next_edge` returns.
spec fn successor(shape: Shape, members: Set<Cell>, edge: Edge) -> Edge {
  opaque

  pivot(shape, members, pivot(shape, members, Edge {
    cell: edge.cell,
    side: side_after(shape, edge.side, 1),
  }))
}

// If a member is across the edge, this is that member's edge from the same corner.
spec fn pivot(shape: Shape, members: Set<Cell>, edge: Edge) -> Edge {
  cell = cell_across(shape, edge.cell, edge.side) else return edge
  if not members.has(cell) { return edge }
  Edge { cell, side: side_after(shape, edge.side, if shape is :square { 3 } else { 4 }) }
}

spec fn side_after(shape: Shape, side: Side, steps: Side) -> Side {
  if shape is :square { (side + steps) % 4 } else { (side + steps) % 6 }
}

spec fn start_of(shape: Shape, edge: Edge) -> Point {
  opaque

  shape.corner(edge.cell, if edge.side < shape.side_count() { edge.side } else { 0 })
}

spec fn are_whole_rings(shape: Shape, members: Set<Cell>, edges: Set<Edge>) -> Bool {
  every edge in edges {
    is_on_border(shape, members, edge) and edges.has(successor(shape, members, edge))
  }
}

// The untraced edges are whole rings, except that one lacks the part from `start` up to `reached`.
spec fn is_partly_traced(
  shape: Shape,
  members: Set<Cell>,
  untraced: Set<Edge>,
  start: Edge,
  reached: Edge,
) -> Bool {
  (reached == start or (untraced.has(reached) and not untraced.has(start)))
    and every edge in untraced {
      next = successor(shape, members, edge)
      is_on_border(shape, members, edge)
        and (untraced.has(next) or next == start)
        and (next != reached or untraced.has(start))
    }
}

// The corners begin in line with one edge, and end in line with the other.
spec fn runs_between(shape: Shape, ring: [Point], start: Edge, reached: Edge) -> Bool {
  is_in_line(shape, reached, ring.last() else start_of(shape, start))
    and if shape is :square {
      if ring.size == 0 { reached.side == start.side } else { is_in_line(shape, start, ring[0]) }
    }
}

// A border of hexagons turns at every corner, so only an edge's own start counts there.
spec fn is_in_line(shape: Shape, edge: Edge, corner: Point) -> Bool {
  start = start_of(shape, edge)
  if shape is not :square { return corner == start }
  if edge.side is 0 | 2 { corner.y == start.y } else { corner.x == start.x }
}

// The crossings of a path from the start of one edge, through some corners, to the start of
// another.
spec fn path_crossings(
  shape: Shape,
  start: Edge,
  ring: [Point],
  reached: Edge,
  point: Point,
) -> Int {
  opaque

  (from, to) = (start_of(shape, start), start_of(shape, reached))
  if ring.size == 0 { return crossing(from, to, point) }
  crossing(from, ring[0], point) + crossings(ring, point) + crossing(ring[ring.size - 1], to, point)
}

proof fn tracing_moves_on(
  shape: Shape,
  members: Set<Cell>,
  before: Set<Edge>,
  after: Set<Edge>,
  start: Edge,
  edge: Edge,
) {
  require is_partly_traced(shape, members, before, start, edge), before.has(edge)
  require every other: Edge { after.has(other) == (before.has(other) and other != edge) }
  claim is_partly_traced(shape, members, after, start, successor(shape, members, edge))

  prove every other in after {
    successor(shape, members, other) != successor(shape, members, edge)
  } by {
    edges_never_merge(shape, members, other, edge)
  }
}

proof fn edges_never_merge(shape: Shape, members: Set<Cell>, a: Edge, b: Edge) {
  require is_on_border(shape, members, a), is_on_border(shape, members, b), a != b
  claim successor(shape, members, a) != successor(shape, members, b) by {
    cases shape
    cases a.side
    cases b.side
  }
}

proof fn edges_meet(shape: Shape, members: Set<Cell>, edge: Edge) {
  require is_on_border(shape, members, edge)

  spec next = successor(shape, members, edge)
  claim start_of(shape, next) == shape.corner(edge.cell, side_after(shape, edge.side, 1)) by {
    cases shape
    cases edge.side
  }

  claim shape is :square or next.side != edge.side by {
    cases shape
    cases edge.side
  }
}

proof fn an_edge_joins_the_path(
  shape: Shape,
  members: Set<Cell>,
  start: Edge,
  ring: [Point],
  edge: Edge,
) {
  require is_on_border(shape, members, edge), runs_between(shape, ring, start, edge)

  spec next = successor(shape, members, edge)
  spec longer = if next.side != edge.side { ring + [start_of(shape, next)] } else { ring }
  claim runs_between(shape, longer, start, next)
  claim every point: Point {
    path_crossings(shape, start, longer, next, point)
      == path_crossings(shape, start, ring, edge, point)
        + side_crossing(shape, edge.cell, edge.side, point)
  }

  edges_meet(shape, members, edge)
  prove every point: Point {
    path_crossings(shape, start, longer, next, point)
      == path_crossings(shape, start, ring, edge, point)
        + side_crossing(shape, edge.cell, edge.side, point)
  } by {
    prove side_crossing(shape, edge.cell, edge.side, point)
      == crossing(start_of(shape, edge), start_of(shape, next), point)
    straight_lines_join(
      ring.last() else start_of(shape, start),
      start_of(shape, edge),
      start_of(shape, next),
      point,
    )
  }
}

proof fn the_path_closes(shape: Shape, start: Edge, ring: [Point]) {
  require runs_between(shape, ring, start, start)
  claim every point: Point {
    turns_around(ring, point) == path_crossings(shape, start, ring, start, point)
  } by {
    // The trace began on the straight line from the ring's last corner to its first.
    if ring.last() is some(last) {
      straight_lines_join(last, start_of(shape, start), ring[0], point)
    }
  }
}

proof fn straight_lines_join(a: Point, b: Point, c: Point, point: Point) {
  require a == b or (a.x == b.x and b.x == c.x) or (a.y == b.y and b.y == c.y)
  claim crossing(a, b, point) + crossing(b, c, point) == crossing(a, c, point)
}

proof fn same_edges_cross_alike(shape: Shape, a: [Edge], b: [Edge], point: Point) {
  require a.all_distinct(edge => edge), b.all_distinct(edge => edge)
  require every edge: Edge { a.has(edge) == b.has(edge) }
  decreases a.size
  claim edge_crossings(shape, a, point) == edge_crossings(shape, b, point)

  if a.last() is some(last) and b.find(last) is some(at) {
    same_edges_cross_alike(shape, a[..a.size - 1], b.without(at), point)
  }
}
