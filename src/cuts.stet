// Finds what would be cut off from a piece if one of its cells were taken out.
//
// The cells are ranked in the order of a depth-first search, so each one's descendants come
// straight after it. A child and its descendants hang by the parent alone if none of them touches a
// cell that's ranked before it. Any other order would give true answers too, but would miss cuts.
import ./geometry { are_touching, touching_is_mutual }
import ./placements { are_distinct }
import ./shapes { Cell, Shape, sides_lead_to_touching_cells }

// The cells whose ranks are in `start..end`.
type Branch { start: Size, end: Size }

// A cell and its descendants, whose ranks stop at `end`, and the lowest rank that any of them
// touches.
type Subtree { end: Size, lowest: Size }

pub type Cuts {
  pub readonly shape: Shape,
  pub readonly cells: List<Cell>,
  ranks: Map<Cell, Size>,
  // For each rank, the largest branch that hangs by that cell. Most are empty.
  branches: List<Branch>,
}
  claim are_ranks(@cells, @ranks)
  claim @branches.size == @cells.size
  claim every rank, branch in @branches { hangs_by_rank(@shape, @cells, branch, rank) }

spec fn are_ranks(cells: [Cell], ranks: Map<Cell, Size>) -> Bool {
  (every rank, cell in cells { ranks.get(cell) == rank })
    and every cell, rank in ranks { rank < cells.size and cells[rank] == cell }
}

// The cells whose ranks are in `start..end` only touch those in `lowest..end`.
spec fn touch_only(shape: Shape, cells: [Cell], start: Int, end: Int, lowest: Int) -> Bool {
  0 <= start <= end <= cells.size and every a in start..end {
    every b in 0..cells.size {
      if are_touching(shape, cells[a], cells[b]) { lowest <= b < end }
    }
  }
}

// The branch touches nothing else but the cell of that rank.
spec fn hangs_by_rank(shape: Shape, cells: [Cell], branch: Branch, rank: Int) -> Bool {
  branch.start <= branch.end <= cells.size and every a in branch.start..branch.end {
    a != rank and every b in 0..cells.size {
      if are_touching(shape, cells[a], cells[b]) { b == rank or branch.start <= b < branch.end }
    }
  }
}

pub fn Cuts.empty(shape: Shape) -> Cuts {
  claim result.shape == shape, result.cells.size == 0

  Cuts { shape, cells: [], ranks: Map(), branches: [] }
}

pub fn Cuts.of(shape: Shape, piece: [Cell]) -> Cuts {
  claim result.shape == shape
  claim every cell: Cell { result.cells.has(cell) == piece.has(cell) }

  cells = depth_first(shape, piece)
  var ranks = Map<Cell, Size>()
  for rank, cell in cells { ranks[cell] = rank }

  var subtrees = List.filled(cells.size, Subtree { end: 0, lowest: 0 })
  var branches = List.filled(cells.size, Branch { start: 0, end: 0 })
  for rank in reverse 0..cells.size {
    invariant are_subtrees(shape, cells, subtrees, rank)  // Children are done before their parent.

    (subtree, branch) = join_children(shape, cells, ranks, subtrees, rank)
    subtrees[rank] = subtree
    branches[rank] = branch
  }

  Cuts { shape, cells, ranks, branches }
}

spec fn are_subtrees(shape: Shape, cells: [Cell], subtrees: [Subtree], first: Int) -> Bool {
  0 <= first and every at in first..subtrees.size {
    at < subtrees[at].end and touch_only(shape, cells, at, subtrees[at].end, subtrees[at].lowest)
  }
}

// Returns a cell's subtree, and the largest of its children's that hangs by it alone.
fn join_children(
  shape: Shape,
  cells: [Cell],
  ranks: Map<Cell, Size>,
  subtrees: [Subtree],
  rank: Size,
) -> (Subtree, Branch) {
  proved require rank < cells.size, subtrees.size == cells.size
  proved require are_ranks(cells, ranks), are_subtrees(shape, cells, subtrees, rank + 1)
  claim rank < result.0.end, touch_only(shape, cells, rank, result.0.end, result.0.lowest)
  claim hangs_by_rank(shape, cells, result.1, rank)

  (least, most) = ranks_around(shape, cells, ranks, rank)
  var end: Size = rank + 1, lowest = least, branch = Branch { start: 0, end: 0 }
  while end <= most {
    decreases cells.size - end
    invariant rank < end, lowest <= least, touch_only(shape, cells, rank + 1, end, lowest)

    child = subtrees[end]
    if child.lowest >= rank and child.end - end > branch.end - branch.start {
      // An earlier child doesn't touch this one, so this one can't touch it either.
      prove every a in end..child.end {
        every b in rank + 1..end { not are_touching(shape, cells[a], cells[b]) }
      } by {
        touching_is_mutual(shape, cells[a], cells[b])
      }

      branch = Branch { start: end, end: child.end }
    }

    (end, lowest) = (child.end, min(lowest, child.lowest))
  }

  (Subtree { end, lowest }, branch)
}

// Returns the lowest and the highest rank of a cell and those that it touches.
fn ranks_around(shape: Shape, cells: [Cell], ranks: Map<Cell, Size>, rank: Size) -> (Size, Size) {
  proved require rank < cells.size, are_ranks(cells, ranks)
  claim result.1 < cells.size
  claim every other in 0..cells.size {
    if are_touching(shape, cells[rank], cells[other]) { result.0 <= other <= result.1 }
  } by {
    sides_lead_to_touching_cells(shape, cells[rank], cells[other])
  }

  var least = rank, most = rank
  for side in 0..shape.side_count() {
    invariant every done in 0..side {
      if shape.across(cells[rank], done) is some(next) and ranks.get(next) is some(other) {
        least <= other <= most
      }
    }

    if shape.across(cells[rank], side) is some(next) and ranks.get(next) is some(other) {
      (least, most) = (min(least, other), max(most, other))
    }
  }

  (least, most)
}

fn depth_first(shape: Shape, piece: [Cell]) -> List<Cell> {
  claim are_distinct(result)
  claim every cell: Cell { result.has(cell) == piece.has(cell) }

  var unreached = Set.of(piece), pending = copy piece, order = List<Cell>()
  while pending.pop() is some(cell) {
    invariant are_distinct(order)
    invariant every other: Cell {
      unreached.has(other) == (piece.has(other) and not order.has(other))
    }

    invariant every other in order { piece.has(other) }
    invariant every other in unreached { pending.has(other) }

    if not unreached.swap_remove(cell) { continue }
    order.push(cell)
    for side in 0..shape.side_count() {
      invariant every other in unreached { pending.has(other) }

      if shape.across(cell, side) is some(next) { pending.push(next) }
    }
  }

  order
}

// Some cells that are joined to the rest of the piece by the cut alone.
pub spec fn Cuts.branch_of(self, cut: Cell) -> [Cell] {
  opaque

  rank = @ranks.get(cut) else return []
  @cells[@branches[rank].start..@branches[rank].end]
}

pub fn Cuts.branch_size(self, cut: Cell) -> Int {
  claim result == @branch_of(cut).size

  rank = @ranks.get(cut) else return 0
  @branches[rank].end - @branches[rank].start
}

pub fn Cuts.hangs_by(self, cell: Cell, cut: Cell) -> Bool {
  claim result == @branch_of(cut).has(cell)

  branch = @branches[@ranks.get(cut) else return false]
  @ranks.get(cell) is some(rank) and branch.start <= rank < branch.end
}

pub proof fn a_branch_hangs_by_its_cut(cuts: Cuts, cut: Cell) {
  spec branch = cuts.branch_of(cut)
  claim are_distinct(branch)
  claim every a in branch { a != cut and cuts.cells.has(a) and cuts.cells.has(cut) }
  claim every a in branch {
    every b in cuts.cells {
      if are_touching(cuts.shape, a, b) { b == cut or branch.has(b) }
    }
  }
}
