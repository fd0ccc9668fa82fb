// Why the search finds the true pieces, and why a trade can't beat its bound.
part of pieces

// The map has whole pieces of the region, each with its size and a start of its own.
spec fn are_true_pieces(shape: Shape, region: [Cell], piece_of: Map<Cell, Piece>) -> Bool {
  opaque

  every cell, piece in piece_of {
    region.has(cell)
      and piece_of.get(piece.start) == piece
      and piece.size == piece_size(shape, region, cell)
      and every other: Cell {
        are_joined(shape, region, cell, other) == (piece_of.get(other) == piece)
      }
  }
}

// Of the map's pieces, `main` is the largest, and the first to appear of any that tie with it.
spec fn is_first_largest(
  region: [Cell],
  piece_of: Map<Cell, Piece>,
  main: Piece,
  runner_up: Int,
) -> Bool {
  opaque

  runner_up <= main.size
    and (every _, piece in piece_of { piece == main or piece.size <= runner_up })
    and any first in 0..region.size { is_first_of_size(region, piece_of, main, first) }
}

spec fn is_first_of_size(
  region: [Cell],
  piece_of: Map<Cell, Piece>,
  main: Piece,
  first: Int,
) -> Bool {
  0 <= first < region.size and piece_of.get(region[first]) == main and every at in 0..first {
    piece_of.get(region[at]) is some(piece) and piece.size < main.size
  }
}

// The cells that were left are now split between a piece, so far, and those that are unreached.
spec fn is_taken_from(
  shape: Shape,
  left: [Cell],
  start: Cell,
  piece: [Cell],
  unreached: Set<Cell>,
) -> Bool {
  are_distinct(piece)
    and (every cell in piece { left.has(cell) and are_joined(shape, left, start, cell) })
    and every cell: Cell {
      unreached.has(cell) == (left.has(cell) and not piece.has(cell))
    }
}

spec fn touches_none(shape: Shape, cell: Cell, others: Set<Cell>) -> Bool {
  every other in others { not are_touching(shape, cell, other) }
}

spec fn count_in(pieces: Pieces, gone: Cell, remnant: Remnant) -> Int {
  pieces.region.count(cell => pieces.remnant_at(cell, gone) == remnant)
}

spec fn are_remnants(pieces: Pieces, gone: Cell, remnants: [Remnant]) -> Bool {
  remnants.all_distinct(remnant => remnant)
    and every remnant in remnants { remnant.size == count_in(pieces, gone, remnant) }
}

spec fn are_around(pieces: Pieces, cell: Cell, gone: Cell, around: [Remnant]) -> Bool {
  are_remnants(pieces, gone, around) and every other in pieces.region {
    if are_touching(pieces.shape, cell, other) and pieces.remnant_at(other, gone) is some(remnant) {
      around.has(remnant)
    }
  }
}

proof fn a_walk_joins(shape: Shape, region: [Cell], walk: Walk, from: Cell, to: Cell) {
  require leads(shape, region, walk.cells, from, to)
  claim are_joined(shape, region, from, to)
}

proof fn a_cell_is_joined_to_itself(shape: Shape, region: [Cell], cell: Cell) {
  require region.has(cell)
  claim are_joined(shape, region, cell, cell)

  a_walk_joins(shape, region, Walk { cells: [cell] }, cell, cell)
}

proof fn a_walk_goes_on(shape: Shape, region: [Cell], from: Cell, to: Cell, next: Cell) {
  claim if are_joined(shape, region, from, to)
      and region.has(next)
      and are_touching(shape, to, next) {
    are_joined(shape, region, from, next)
  }

  if region.has(next) and are_touching(shape, to, next) {
    prove every walk: Walk {
      if leads(shape, region, walk.cells, from, to) { are_joined(shape, region, from, next) }
    } by {
      a_walk_joins(shape, region, Walk { cells: walk.cells + [next] }, from, next)
    }
  }
}

// No step within the region leads from inside to outside.
spec fn is_closed(shape: Shape, region: [Cell], is_inside: fn(Cell) -> Bool) -> Bool {
  every a in region {
    every b in region {
      if is_inside(a) and are_touching(shape, a, b) { is_inside(b) }
    }
  }
}

proof fn a_walk_stays_inside(
  shape: Shape,
  region: [Cell],
  from: Cell,
  is_inside: fn(Cell) -> Bool,
) {
  require is_inside(from), is_closed(shape, region, is_inside)
  claim every to: Cell {
    if are_joined(shape, region, from, to) { is_inside(to) }
  } by {
    prove every walk: Walk {
      if leads(shape, region, walk.cells, from, to) { is_inside(to) }
    } by {
      prove every at in 0..walk.cells.size { is_inside(walk.cells[at]) }
    }
  }
}

proof fn a_walk_goes_back(shape: Shape, region: [Cell], from: Cell, to: Cell) {
  require are_joined(shape, region, from, to)
  claim are_joined(shape, region, to, from)

  prove every walk: Walk {
    if leads(shape, region, walk.cells, from, to) { are_joined(shape, region, to, from) }
  } by {
    spec back = walk.cells.reversed()
    prove every at in 1..back.size { are_touching(shape, back[at - 1], back[at]) } by {
      prove back[at] == walk.cells[back.size - at - 1]
        and back[at - 1] == walk.cells[back.size - at]
      touching_is_mutual(shape, back[at - 1], back[at])
    }

    a_walk_joins(shape, region, Walk { cells: back }, to, from)
  }
}

proof fn walks_connect(shape: Shape, region: [Cell], from: Cell, by_way_of: Cell) {
  require are_joined(shape, region, from, by_way_of)
  claim every to: Cell {
    if are_joined(shape, region, by_way_of, to) { are_joined(shape, region, from, to) }
  }

  prove every a in region {
    every b in region {
      if are_joined(shape, region, from, a) and are_touching(shape, a, b) {
        are_joined(shape, region, from, b)
      }
    }
  } by {
    a_walk_goes_on(shape, region, from, a, b)
  }

  a_walk_stays_inside(shape, region, by_way_of, cell => are_joined(shape, region, from, cell))
}

proof fn joined_cells_share_a_piece(shape: Shape, region: [Cell], a: Cell, b: Cell) {
  require are_joined(shape, region, a, b)
  claim every to: Cell {
    are_joined(shape, region, a, to) == are_joined(shape, region, b, to)
  }

  claim piece_size(shape, region, a) == piece_size(shape, region, b)

  a_walk_goes_back(shape, region, a, b)
  walks_connect(shape, region, a, b)
  walks_connect(shape, region, b, a)
}

proof fn touching_cells_share_a_piece(
  shape: Shape,
  region: [Cell],
  piece_of: Map<Cell, Piece>,
  a: Cell,
  b: Cell,
) {
  require are_true_pieces(shape, region, piece_of)
  claim if piece_of.has(a)
      and region.has(b)
      and (are_touching(shape, a, b) or are_touching(shape, b, a)) {
    piece_of.get(b) == piece_of.get(a)
  }

  a_walk_goes_on(shape, region, a, a, b)
}

proof fn counts_add<T: Exact>(
  all: [T],
  whole: fn(T) -> Bool,
  one: fn(T) -> Bool,
  rest: fn(T) -> Bool,
) {
  require every each in all { Int(whole(each)) == Int(one(each)) + Int(rest(each)) }
  claim all.count(whole) == all.count(one) + all.count(rest)
}

proof fn each_cell_counts_once(region: [Cell], piece: [Cell]) {
  require are_distinct(region), are_distinct(piece), every cell in piece { region.has(cell) }
  decreases piece.size
  claim region.count(cell => piece.has(cell)) == piece.size

  if piece.last() is some(last) {
    spec rest = piece[..piece.size - 1]
    each_cell_counts_once(region, rest)
  }
}

// A search of the cells that are left finds a whole piece, since the known ones touch none of them.
proof fn a_whole_piece_is_taken(
  shape: Shape,
  region: [Cell],
  known: Map<Cell, Piece>,
  left: [Cell],
  start: Cell,
  piece: [Cell],
) {
  require are_distinct(region), are_true_pieces(shape, region, known)
  require every cell: Cell { left.has(cell) == (region.has(cell) and not known.has(cell)) }
  require are_distinct(piece), piece.has(start)
  require every cell in piece { left.has(cell) and are_joined(shape, left, start, cell) }
  require every cell in piece {
    every other in left { piece.has(other) or not are_touching(shape, cell, other) }
  }

  claim every cell: Cell { piece.has(cell) == are_joined(shape, region, start, cell) }
  claim piece.size == piece_size(shape, region, start)

  prove every a in region {
    every b in region {
      if piece.has(a) and are_touching(shape, a, b) { piece.has(b) }
    }
  } by {
    touching_cells_share_a_piece(shape, region, known, b, a)
  }

  a_walk_stays_inside(shape, region, start, cell => piece.has(cell))
  each_cell_counts_once(region, piece)
}

proof fn the_pieces_stay_true(
  shape: Shape,
  region: [Cell],
  known: Map<Cell, Piece>,
  piece: Piece,
  piece_of: Map<Cell, Piece>,
) {
  require are_true_pieces(shape, region, known), region.has(piece.start)
  require piece.size == piece_size(shape, region, piece.start)
  require every cell: Cell {
    if are_joined(shape, region, piece.start, cell) {
      not known.has(cell) and piece_of.get(cell) == piece
    } else {
      piece_of.get(cell) == known.get(cell)
    }
  }

  claim are_true_pieces(shape, region, piece_of)

  prove every cell, own in piece_of {
    region.has(cell)
      and piece_of.get(own.start) == own
      and own.size == piece_size(shape, region, cell)
      and every other: Cell {
        are_joined(shape, region, cell, other) == (piece_of.get(other) == own)
      }
  } by {
    if are_joined(shape, region, piece.start, cell) {
      joined_cells_share_a_piece(shape, region, piece.start, cell)
    }
  }
}

proof fn the_largest_is_kept(
  region: [Cell],
  known: Map<Cell, Piece>,
  main: Piece,
  runner_up: Int,
  at: Int,
  piece: Piece,
  piece_of: Map<Cell, Piece>,
) {
  require 0 <= at < region.size, piece_of.get(region[at]) == piece, piece.size > 0
  require if at == 0 {
    known.size == 0 and main.size == 0 and runner_up == 0
  } else {
    is_first_largest(region, known, main, runner_up)
  }

  require every done in 0..at { known.has(region[done]) }
  require every cell, own in known { piece_of.get(cell) == own }
  require every cell, own in piece_of { own == piece or known.get(cell) == own }
  claim is_first_largest(
    region,
    piece_of,
    if piece.size > main.size { piece } else { main },
    max(runner_up, min(piece.size, main.size)),
  )
}

proof fn one_piece_is_main(shape: Shape, region: [Cell], first: Int) {
  require starts_main_piece(shape, region, first)
  claim every cell: Cell {
    is_in_main_piece(shape, region, cell) == are_joined(shape, region, region[first], cell)
  }

  claim outside_count(shape, region) == region.size - piece_size(shape, region, region[first])
}

proof fn main_is_the_main_piece(pieces: Pieces) {
  spec (shape, region) = (pieces.shape, pieces.region)
  claim every cell: Cell {
    is_in_main_piece(shape, region, cell) == (pieces.piece_of.get(cell) == pieces.main)
  }

  claim outside_count(shape, region) == region.size - pieces.main.size

  spec first = range_list(0, region.size)
      .first_where(at => is_first_of_size(region, pieces.piece_of, pieces.main, at))
    else 0
  prove is_first_of_size(region, pieces.piece_of, pieces.main, first)
  prove every cell in region {
    pieces.piece_of[cell].size == piece_size(shape, region, cell)
  }

  one_piece_is_main(shape, region, first)
}

proof fn small_pieces_leave_strays(shape: Shape, region: [Cell], most: Int) {
  require most >= 0, every cell in region { piece_size(shape, region, cell) <= most }
  claim outside_count(shape, region) >= region.size - most

  if range_list(0, region.size).first_where(at => starts_main_piece(shape, region, at))
      is some(first) {
    one_piece_is_main(shape, region, first)
  } else {
    prove every cell in region { not is_in_main_piece(shape, region, cell) }
  }
}

proof fn the_order_changes_no_piece(pieces: Pieces, a: Cell, b: Cell) {
  require pieces.region.has(a) == pieces.region.has(b)

  spec (shape, region) = (pieces.shape, pieces.region)
  spec after = after_trade(region, a, b)
  claim every cell: Cell { after.has(cell) == region.has(cell) }
  claim are_true_pieces(shape, after, pieces.piece_of)
  claim outside_count(shape, after) >= region.size - pieces.main.size
  claim if pieces.runner_up < pieces.main.size {
    is_first_largest(after, pieces.piece_of, pieces.main, pieces.runner_up)
  }

  if region.find(a) is some(i) and region.find(b) is some(j) {
    prove after == region.with_item_at(i, b).with_item_at(j, a)
  } else {
    prove after == region
  }

  the_same_cells_have_the_same_pieces(shape, region, after, pieces.piece_of)
  prove every cell in after { pieces.piece_of[cell].size == piece_size(shape, after, cell) }
  small_pieces_leave_strays(shape, after, pieces.main.size)
  if pieces.runner_up < pieces.main.size {
    prove any cell in after { pieces.piece_of.get(cell) == pieces.main }
    spec first = after.find_where(cell => pieces.piece_of.get(cell) == pieces.main) else 0
    prove is_first_of_size(after, pieces.piece_of, pieces.main, first)
  }
}

proof fn the_same_cells_have_the_same_pieces(
  shape: Shape,
  region: [Cell],
  after: [Cell],
  piece_of: Map<Cell, Piece>,
) {
  require is_permutation(after, region), are_true_pieces(shape, region, piece_of)
  claim are_true_pieces(shape, after, piece_of)

  prove every from: Cell {
    every to: Cell {
      are_joined(shape, after, from, to) == are_joined(shape, region, from, to)
    }
  }

  prove every from: Cell {
    piece_size(shape, after, from) == piece_size(shape, region, from)
  }
}

proof fn a_branch_is_in_its_piece(pieces: Pieces, gone: Cell) {
  spec branch = pieces.cuts.branch_of(gone)
  claim are_distinct(branch)
  claim every a in branch {
    a != gone and pieces.piece_of.get(a) == pieces.main and pieces.piece_of.get(gone) == pieces.main
  }

  claim branch.size == 0 or pieces.piece_of.get(gone) == pieces.main
}

proof fn touching_cells_share_a_remnant(pieces: Pieces, a: Cell, b: Cell, gone: Cell) {
  claim if pieces.region.has(a)
      and pieces.region.has(b)
      and a != gone
      and b != gone
      and are_touching(pieces.shape, a, b) {
    pieces.remnant_at(a, gone) == pieces.remnant_at(b, gone)
  }

  touching_is_mutual(pieces.shape, a, b)
  touching_cells_share_a_piece(pieces.shape, pieces.region, pieces.piece_of, a, b)

  // Within that piece, they're both on the branch or both off it.
  a_branch_hangs_by_its_cut(pieces.cuts, gone)
}

proof fn a_remnant_has_its_size(pieces: Pieces, cell: Cell, gone: Cell) {
  claim if pieces.remnant_at(cell, gone) is some(remnant) {
    remnant.size == count_in(pieces, gone, remnant)
  }

  if pieces.remnant_at(cell, gone) is some(remnant) {
    spec (region, branch) = (pieces.region, pieces.cuts.branch_of(gone))
    a_branch_is_in_its_piece(pieces, gone)
    prove remnant.piece.size == region.count(other => pieces.piece_of.get(other) == remnant.piece)
    each_cell_counts_once(region, branch)
    if pieces.piece_of.get(gone) != remnant.piece {
      prove every other in region {
        (pieces.remnant_at(other, gone) == remnant) == (pieces.piece_of.get(other) == remnant.piece)
      }
    } else if remnant.is_branch {
      prove every other in region {
        (pieces.remnant_at(other, gone) == remnant) == branch.has(other)
      }
    } else {
      // The piece is made up of this remnant, the branch and the cell that's gone.
      spec lost = branch + [gone]
      each_cell_counts_once(region, lost)
      counts_add(
        region,
        other => pieces.piece_of.get(other) == remnant.piece,
        other => pieces.remnant_at(other, gone) == remnant,
        other => lost.has(other),
      )
    }
  }
}

spec fn is_in_any(pieces: Pieces, gone: Cell, some_of: [Remnant], cell: Cell) -> Bool {
  pieces.remnant_at(cell, gone) is some(remnant) and some_of.has(remnant)
}

proof fn sizes_add_up(pieces: Pieces, gone: Cell, some_of: [Remnant]) {
  require are_remnants(pieces, gone, some_of)
  decreases some_of.size
  claim pieces.region.count(cell => is_in_any(pieces, gone, some_of, cell))
    == some_of.sum(remnant => remnant.size)

  if some_of.last() is some(last) {
    spec rest = some_of[..some_of.size - 1]
    sizes_add_up(pieces, gone, rest)

    counts_add(
      pieces.region,
      cell => is_in_any(pieces, gone, some_of, cell),
      cell => pieces.remnant_at(cell, gone) == last,
      cell => is_in_any(pieces, gone, rest, cell),
    )
  }
}

proof fn a_closed_part_bounds_a_piece(
  shape: Shape,
  region: [Cell],
  from: Cell,
  is_inside: fn(Cell) -> Bool,
) {
  require is_inside(from), is_closed(shape, region, is_inside)
  claim piece_size(shape, region, from) <= region.count(is_inside)

  a_walk_stays_inside(shape, region, from, is_inside)
}

// After one cell moves, a piece is within that cell and the remnants around it, or else is within
// another remnant.
proof fn no_piece_outgrows(pieces: Pieces, from: Cell, to: Cell, around: [Remnant], most: Int) {
  require pieces.region.has(from), not pieces.region.has(to), are_around(pieces, to, from, around)
  require most >= 0, most >= around.sum(remnant => remnant.size) + 1
  require every cell: Cell {
    if pieces.remnant_at(cell, from) is some(remnant) { remnant.size <= most }
  }

  spec after = after_trade(pieces.region, from, to)
  claim outside_count(pieces.shape, after) >= pieces.region.size - most

  spec at = pieces.region.find(from) else 0
  prove every cell in after { piece_size(pieces.shape, after, cell) <= most } by {
    if cell == to or is_in_any(pieces, from, around, cell) {
      the_joined_piece_is_bounded(pieces, at, from, to, around, cell)
    } else if pieces.remnant_at(cell, from) is some(own) {
      another_piece_is_in_its_remnant(pieces, at, from, to, around, cell, own)
    }
  }

  small_pieces_leave_strays(pieces.shape, after, most)
}

proof fn the_joined_piece_is_bounded(
  pieces: Pieces,
  at: Int,
  from: Cell,
  to: Cell,
  around: [Remnant],
  start: Cell,
) {
  require 0 <= at < pieces.region.size, pieces.region[at] == from, not pieces.region.has(to)
  require are_around(pieces, to, from, around)
  require start == to or is_in_any(pieces, from, around, start)

  spec after = pieces.region.with_item_at(at, to)
  claim piece_size(pieces.shape, after, start) <= around.sum(remnant => remnant.size) + 1

  prove every a in after {
    every b in after {
      if (a == to or is_in_any(pieces, from, around, a)) and are_touching(pieces.shape, a, b) {
        b == to or is_in_any(pieces, from, around, b)
      }
    }
  } by {
    touching_cells_share_a_remnant(pieces, a, b, from)
  }

  a_closed_part_bounds_a_piece(
    pieces.shape,
    after,
    start,
    cell => cell == to or is_in_any(pieces, from, around, cell),
  )
  sizes_add_up(pieces, from, around)
}

proof fn another_piece_is_in_its_remnant(
  pieces: Pieces,
  at: Int,
  from: Cell,
  to: Cell,
  around: [Remnant],
  start: Cell,
  own: Remnant,
) {
  require 0 <= at < pieces.region.size, pieces.region[at] == from, not pieces.region.has(to)
  require are_around(pieces, to, from, around)
  require pieces.remnant_at(start, from) == own, not around.has(own)

  spec after = pieces.region.with_item_at(at, to)
  claim piece_size(pieces.shape, after, start) <= own.size

  prove every a in after {
    every b in after {
      if pieces.remnant_at(a, from) == own and are_touching(pieces.shape, a, b) {
        pieces.remnant_at(b, from) == own
      }
    }
  } by {
    touching_is_mutual(pieces.shape, a, b)
    touching_cells_share_a_remnant(pieces, a, b, from)
  }

  a_closed_part_bounds_a_piece(
    pieces.shape,
    after,
    start,
    cell => pieces.remnant_at(cell, from) == own,
  )
  a_remnant_has_its_size(pieces, start, from)
}
