// Divides a region into pieces. A region is the cells of one group, in the order of their items.
part proofs/pieces

import ./cuts { Cuts, a_branch_hangs_by_its_cut }
import ./geometry { are_touching, touching_is_mutual }
import ./placements { after_trade, are_distinct }
import ./shapes { Cell, Shape, sides_lead_to_touching_cells }

pub spec data Walk { cells: List<Cell> }

// Some walk over the region's cells leads from one to the other.
pub spec fn are_joined(shape: Shape, region: [Cell], from: Cell, to: Cell) -> Bool {
  opaque

  any walk: Walk { leads(shape, region, walk.cells, from, to) }
}

spec fn leads(shape: Shape, region: [Cell], walk: [Cell], from: Cell, to: Cell) -> Bool {
  walk.size > 0
    and walk[0] == from
    and walk[walk.size - 1] == to
    and (every cell in walk { region.has(cell) })
    and every at in 1..walk.size { are_touching(shape, walk[at - 1], walk[at]) }
}

spec fn piece_size(shape: Shape, region: [Cell], cell: Cell) -> Int {
  opaque

  region.count(other => are_joined(shape, region, cell, other))
}

pub spec fn is_in_main_piece(shape: Shape, region: [Cell], cell: Cell) -> Bool {
  opaque

  any first in 0..region.size {
    starts_main_piece(shape, region, first) and are_joined(shape, region, region[first], cell)
  }
}

// No cell is in a larger piece than this one is, and no earlier cell is in one that's as large.
spec fn starts_main_piece(shape: Shape, region: [Cell], first: Int) -> Bool {
  0 <= first < region.size and every at, cell in region {
    (size, most) = (piece_size(shape, region, cell), piece_size(shape, region, region[first]))
    size < most or (size == most and first <= at)
  }
}

pub spec fn outside_count(shape: Shape, region: [Cell]) -> Int {
  opaque

  region.count(cell => not is_in_main_piece(shape, region, cell))
}

// A piece is known by one of its cells.
type Piece { start: Cell, size: Size }

// What would be left of a piece if one cell were gone. If that cuts a branch off, the piece leaves
// two.
type Remnant { piece: Piece, is_branch: Bool, size: Int }

pub type Pieces {
  pub readonly shape: Shape,
  pub readonly region: List<Cell>,
  piece_of: Map<Cell, Piece>,
  main: Piece,
  // The size of the largest other piece.
  runner_up: Size,
  // The main piece's cuts, which are empty unless they've been asked for since it last changed.
  cuts: Cuts,
}
  claim are_distinct(@region)
  claim every cell: Cell { @piece_of.has(cell) == @region.has(cell) }
  claim are_true_pieces(@shape, @region, @piece_of)
  claim is_first_largest(@region, @piece_of, @main, @runner_up)
  claim @cuts.shape == @shape
  claim @cuts.cells.size == 0
    or every cell: Cell { @cuts.cells.has(cell) == (@piece_of.get(cell) == @main) }

pub fn Pieces.of(shape: Shape, region: [Cell]) -> Pieces {
  proved require not region.is_empty(), are_distinct(region)
  claim result.shape == shape, result.region == region

  var unreached = Set.of(region), piece_of = Map<Cell, Piece>()
  var main = Piece { start: region[0], size: 0 }, runner_up: Size = 0
  for at, start in region {
    invariant every cell: Cell {
      unreached.has(cell) == (region.has(cell) and not piece_of.has(cell))
    }

    invariant every done in 0..at { piece_of.has(region[done]) }
    invariant are_true_pieces(shape, region, piece_of)
    invariant if at == 0 {
      piece_of.size == 0 and main.size == 0 and runner_up == 0
    } else {
      is_first_largest(region, piece_of, main, runner_up)
    }

    if not unreached.has(start) { continue }
    spec left = unreached.keys()
    spec known = piece_of
    cells = take_piece(shape, start, edit unreached)
    proof a_whole_piece_is_taken(shape, region, known, left, start, cells)
    piece = Piece { start, size: cells.size }
    for done, cell in cells {
      invariant every other: Cell {
        piece_of.get(other) == if cells[..done].has(other) { some(piece) } else { known.get(other) }
      }

      piece_of[cell] = piece
    }

    proof the_pieces_stay_true(shape, region, known, piece, piece_of)
    proof the_largest_is_kept(region, known, main, runner_up, at, piece, piece_of)
    runner_up = max(runner_up, min(piece.size, main.size))
    if piece.size > main.size { main = piece }
  }

  Pieces { shape, region, piece_of, main, runner_up, cuts: Cuts.empty(shape) }
}

// Returns the cells that are joined to the start, and takes them out of `unreached`.
fn take_piece(shape: Shape, start: Cell, edit unreached: Set<Cell>) -> List<Cell> {
  proved require unreached.has(start)

  spec left = (old unreached).keys()
  claim result.has(start), is_taken_from(shape, left, start, result, unreached)
  claim every cell in result { touches_none(shape, cell, unreached) }

  var piece: List<Cell> = [start], done: Size = 0
  unreached.swap_remove(start)
  proof a_cell_is_joined_to_itself(shape, left, start)
  while done < piece.size {
    invariant done <= piece.size,
      piece.has(start),
      is_taken_from(shape, left, start, piece, unreached)
    invariant every at in 0..done { touches_none(shape, piece[at], unreached) }

    cell = piece[done]
    for side in 0..shape.side_count() {
      invariant done < piece.size, piece[done] == cell, piece.has(start)
      invariant is_taken_from(shape, left, start, piece, unreached)
      invariant every at in 0..done { touches_none(shape, piece[at], unreached) }
      invariant every tried in 0..side {
        if shape.across(cell, tried) is some(other) { not unreached.has(other) }
      }

      next = shape.across(cell, side) else continue
      proof sides_lead_to_touching_cells(shape, cell, next)
      proof a_walk_goes_on(shape, left, start, cell, next)
      if unreached.swap_remove(next) { piece.push(next) }
    }

    prove every other in unreached { not are_touching(shape, cell, other) } by {
      sides_lead_to_touching_cells(shape, cell, other)
    }

    done += 1
  }

  piece
}

pub fn Pieces.is_in_main(self, cell: Cell) -> Bool {
  claim result == is_in_main_piece(@shape, @region, cell)

  proof main_is_the_main_piece(self)
  @piece_of.get(cell) == @main
}

// Returns the cells that touch a cell of the main piece, which can be in that piece themselves.
pub fn Pieces.beside_main(self) -> List<Cell> {
  claim every to: Cell {
    result.has(to) == any cell in @region {
      is_in_main_piece(@shape, @region, cell) and are_touching(@shape, cell, to)
    }
  }

  var beside = Set<Cell>()
  for at, cell in @region {
    invariant every to: Cell {
      beside.has(to) == any done in 0..at {
        is_in_main_piece(@shape, @region, @region[done]) and are_touching(@shape, @region[done], to)
      }
    }

    if @is_in_main(cell) { add_touching(@shape, cell, edit beside) }
  }

  beside.keys()
}

fn add_touching(shape: Shape, cell: Cell, edit cells: Set<Cell>) {
  claim every to: Cell {
    cells.has(to) == ((old cells).has(to) or are_touching(shape, cell, to))
  } by {
    sides_lead_to_touching_cells(shape, cell, to)
  }

  for side in 0..shape.side_count() {
    invariant every to: Cell {
      cells.has(to)
        == ((old cells).has(to) or any done in 0..side { shape.across(cell, done) == to })
    }

    if shape.across(cell, side) is some(next) { cells.add(next) }
  }
}

pub fn Pieces.stray_count(self) -> Size {
  claim result == outside_count(@shape, @region)

  proof main_is_the_main_piece(self)
  @region.size - @main.size
}

// Whichever of the region's items are in these two cells each go to the other.
pub fn Pieces.trade(edit self, a: Cell, b: Cell) {
  claim @shape == old @shape, @region == after_trade(old @region, a, b)

  region = @region.map(cell => if cell == a { b } else if cell == b { a } else { cell })

  // A trade inside the region leaves the same pieces, but it could decide a tie.
  if @piece_of.has(a) and @piece_of.has(b) and @runner_up < @main.size {
    proof the_order_changes_no_piece(self, a, b)
    @region = region
  } else {
    self = Pieces.of(@shape, region)
  }
}

// Lets `least_rise` see where a trade would cut the main piece in two, until the pieces change.
pub fn Pieces.find_cuts(edit self) {
  claim @shape == old @shape, @region == old @region

  @cuts = Cuts.of(@shape, @region.filter(cell => @piece_of.get(cell) == @main))
}

// Returns a lower bound on how much a trade would raise the number of strays. It only looks around
// the two cells, so it supposes that no piece is cut in two, except at a cut that's been found.
pub fn Pieces.least_rise(self, a: Cell, b: Cell) -> Int {
  claim result <= outside_count(@shape, after_trade(@region, a, b)) - outside_count(@shape, @region)

  proof main_is_the_main_piece(self)
  if @piece_of.has(a) == @piece_of.has(b) {
    proof the_order_changes_no_piece(self, a, b)
    return 0
  }

  (from, to) = if @piece_of.has(a) { (a, b) } else { (b, a) }
  around = @remnants_around(to, from)
  joined = around.sum(remnant => remnant.size) + 1
  untouched = @largest_remnant(from)
  proof no_piece_outgrows(self, from, to, around, max(joined, untouched))
  @main.size - max(joined, untouched)
}

// Returns the remnant that a cell would be in if another were gone.
fn Pieces.remnant_at(self, cell: Cell, gone: Cell) -> Remnant? {
  if cell == gone { return none }
  piece = try @piece_of.get(cell)
  if @piece_of.get(gone) != piece { return Remnant { piece, is_branch: false, size: piece.size } }
  (is_branch, hanging) = (@cuts.hangs_by(cell, gone), @cuts.branch_size(gone))
  Remnant { piece, is_branch, size: if is_branch { hanging } else { piece.size - 1 - hanging } }
}

// Returns a size that no remnant is over.
fn Pieces.largest_remnant(self, gone: Cell) -> Int {
  claim every cell: Cell {
    if @remnant_at(cell, gone) is some(remnant) { remnant.size <= result }
  }

  if @piece_of.get(gone) != @main { return @main.size }
  hanging = @cuts.branch_size(gone)
  max(max(hanging, @main.size - 1 - hanging), @runner_up)
}

// Returns each remnant that would touch the cell.
fn Pieces.remnants_around(self, cell: Cell, gone: Cell) -> List<Remnant> {
  claim are_around(self, cell, gone, result)

  var around = List<Remnant>()
  for side in 0..@shape.side_count() {
    invariant are_remnants(self, gone, around)
    invariant every done in 0..side {
      if @shape.across(cell, done) is some(other) and @remnant_at(other, gone) is some(remnant) {
        around.has(remnant)
      }
    }

    next = @shape.across(cell, side) else continue
    remnant = @remnant_at(next, gone) else continue
    proof a_remnant_has_its_size(self, next, gone)
    around.push_unique(remnant)
  }

  prove every other in @region {
    if are_touching(@shape, cell, other) and @remnant_at(other, gone) is some(remnant) {
      around.has(remnant)
    }
  } by {
    sides_lead_to_touching_cells(@shape, cell, other)
  }

  around
}
