// Divides a region into pieces. A region is the cells of one group, in the order of their items.
import ./geometry { are_touching }
import ./shapes { Cell, Shape }

pub spec data Walk { cells: List<Cell> }

// Some walk over the region's cells leads from one to the other.
pub spec fn are_joined(shape: Shape, region: [Cell], from: Cell, to: Cell) -> Bool {
  opaque

  any walk: Walk { leads(shape, region, walk.cells, from, to) }
}

spec fn leads(shape: Shape, region: [Cell], walk: [Cell], from: Cell, to: Cell) -> Bool {
  walk.size > 0
    and walk[0] == from
    and walk[walk.size - 1] == to
    and (every cell in walk { region.has(cell) })
    and every at in 1..walk.size { are_touching(shape, walk[at - 1], walk[at]) }
}

spec fn piece_size(shape: Shape, region: [Cell], cell: Cell) -> Int {
  region.count(other => are_joined(shape, region, cell, other))
}

pub spec fn is_in_main_piece(shape: Shape, region: [Cell], cell: Cell) -> Bool {
  opaque

  any first in 0..region.size {
    starts_main_piece(shape, region, first) and are_joined(shape, region, region[first], cell)
  }
}

// No cell is in a larger piece than this one is, and no earlier cell is in one that's as large.
spec fn starts_main_piece(shape: Shape, region: [Cell], first: Int) -> Bool {
  0 <= first < region.size and every at, cell in region {
    (size, most) = (piece_size(shape, region, cell), piece_size(shape, region, region[first]))
    size < most or (size == most and first <= at)
  }
}

// A piece is known by one of its cells.
type Piece { start: Cell, size: Size }

pub type Pieces {
  pub readonly shape: Shape,
  pub readonly region: List<Cell>,
  piece_of: Map<Cell, Piece>,
  main: Piece,
  // The size of the largest other piece.
  runner_up: Size,
}

pub fn Pieces.of(shape: Shape, region: [Cell]) -> Pieces {
  require not region.is_empty()

  var unreached = Set.of(region), piece_of = Map<Cell, Piece>()
  var main = Piece { start: region[0], size: 0 }, runner_up: Size = 0
  for start in region {
    if not unreached.has(start) { continue }
    cells = take_piece(shape, start, edit unreached)
    piece = Piece { start, size: cells.size }
    for cell in cells { piece_of[cell] = piece }
    runner_up = max(runner_up, min(piece.size, main.size))
    if piece.size > main.size { main = piece }
  }

  Pieces { shape, region, piece_of, main, runner_up }
}

// Returns the cells that are joined to the start, and takes them out of `unreached`.
fn take_piece(shape: Shape, start: Cell, edit unreached: Set<Cell>) -> List<Cell> {
  var piece: List<Cell> = [start], done: Size = 0
  unreached.swap_remove(start)
  while done < piece.size {
    for side in 0..shape.side_count() {
      next = shape.across(piece[done], side) else continue
      if unreached.swap_remove(next) { piece.push(next) }
    }

    done += 1
  }

  piece
}

pub fn Pieces.is_in_main(self, cell: Cell) -> Bool { @piece_of.get(cell) == @main }

// Returns the cells that touch a cell of the main piece, which can be in that piece themselves.
pub fn Pieces.beside_main(self) -> List<Cell> {
  var beside = Set<Cell>()
  for cell in @region {
    if not @is_in_main(cell) { continue }
    for side in 0..@shape.side_count() {
      if @shape.across(cell, side) is some(next) { beside.add(next) }
    }
  }

  beside.keys()
}

pub fn Pieces.stray_count(self) -> Size { @region.size - @main.size }

// Whichever of the region's items are in these two cells each go to the other.
pub fn Pieces.trade(edit self, a: Cell, b: Cell) {
  region = @region.map(cell => traded(cell, a, b))

  // A trade inside the region leaves the same pieces, but it could decide a tie.
  if @piece_of.has(a) and @piece_of.has(b) and @runner_up < @main.size {
    @region = region
  } else {
    self = Pieces.of(@shape, region)
  }
}

// Returns a lower bound on how much that trade would raise the number of strays. It only looks
// around the two cells, so it supposes that no piece is cut in two.
pub fn Pieces.least_rise(self, a: Cell, b: Cell) -> Int {
  if @piece_of.has(a) == @piece_of.has(b) { return 0 }
  (from, to) = if @piece_of.has(a) { (a, b) } else { (b, a) }
  left = @piece_of[from]
  around = @pieces_around(to, from)
  joined = around.sum(piece => piece.size) + Int(not around.has(left))
  untouched = if left == @main { max(@main.size - 1, @runner_up) } else { @main.size }
  @main.size - max(joined, untouched)
}

// Returns each piece that touches the cell, other than by the one that's being left.
fn Pieces.pieces_around(self, cell: Cell, leaving: Cell) -> List<Piece> {
  var around = List<Piece>()
  for side in 0..@shape.side_count() {
    next = @shape.across(cell, side) else continue
    if next != leaving and @piece_of.get(next) is some(piece) { around.push_unique(piece) }
  }

  around
}

fn traded(cell: Cell, a: Cell, b: Cell) -> Cell {
  if cell == a { b } else if cell == b { a } else { cell }
}
