import random
import /tests/cells { in_top_row }
import ./grids { Grid }

test "a trade inside the region can decide a tie for the main piece" {
  cells = in_top_row([0, 2])
  var pieces = Pieces.of(:square, cells)
  expect pieces.is_in_main(cells[0])
  pieces.trade(cells[0], cells[1])
  expect pieces.is_in_main(cells[1]) and not pieces.is_in_main(cells[0])
}

test "the bound is exact, unless the trade cuts a piece in two" {
  pieces = Pieces.of(:square, in_top_row([0, 1, 2, 4, 8]))
  (from, to, least, exact) =
    each((8, 3, -2, -2), (4, 3, -1, -1), (0, 6, 1, 1), (1, 6, 1, 2), (0, 8, 0, 0))
  (a, b) = (Cell { column: from, row: 0 }, Cell { column: to, row: 0 })
  var after = copy pieces
  after.trade(a, b)
  expect pieces.least_rise(a, b) == least and pieces.least_rise(b, a) == least
  expect after.stray_count() - pieces.stray_count() == exact
}

test "once the cuts are found, the bound sees a cut in the main piece too" {
  var pieces = Pieces.of(:square, in_top_row([0, 1, 2, 3, 4, 9]))
  pieces.find_cuts()
  (from, to, exact) = each((1, 7, 2), (2, 7, 3), (3, 7, 2), (1, 5, 1), (4, 8, 1))
  expect pieces.least_rise(Cell { column: from, row: 0 }, Cell { column: to, row: 0 }) == exact
}

// A missed cut would give no wrong answer, but would cost each stray a search of the whole group.
test "the bound is exact wherever a group that's in one piece would be cut in two" (
  seed: u32,
  shape: Shape,
) {
  var rng = random.new(seed)
  drawn = Pieces.of(
    shape,
    Grid.rectangle(shape, 7, 6).cells.keys().filter(cell => cell.row == 0 or rng.chance(0.6)),
  )
  var pieces = Pieces.of(shape, drawn.region.filter(cell => drawn.is_in_main(cell)))
  pieces.find_cuts()
  far = Cell { column: 20, row: 20 }
  for cell in pieces.region {
    var after = copy pieces
    after.trade(cell, far)
    piece_count = Set.of(after.piece_of.values()).size
    if piece_count <= 3 { expect pieces.least_rise(cell, far) == after.stray_count() }
  }
}

test "after any trades the pieces are as if found afresh, and no rise is under its bound" (
  seed: u32,
  shape: Shape,
) {
  var rng = random.new(seed), all = Grid.rectangle(shape, 5, 4).cells.keys()
  rng.shuffle(edit all)
  size = rng.between(1, 14)
  var pieces = Pieces.of(shape, all[..size])
  for _ in 0..30 {
    (i, j) = (rng.below(all.size), rng.below(all.size))
    if rng.chance(0.5) { pieces.find_cuts() }
    least = pieces.stray_count() + pieces.least_rise(all[i], all[j])
    pieces.trade(all[i], all[j])
    all.swap(i, j)
    fresh = Pieces.of(shape, all[..size])
    expect all.all(cell => pieces.is_in_main(cell) == fresh.is_in_main(cell))
    expect least <= pieces.stray_count() and pieces.stray_count() == fresh.stray_count()
  }
}
