import random
import ./grids { Grid }

fn in_top_row(columns: [Int]) -> List<Cell> { columns.map(column => Cell { column, row: 0 }) }

test "a trade inside the region can decide a tie for the main piece" {
  cells = in_top_row([0, 2])
  var pieces = Pieces.of(:square, cells)
  expect pieces.is_in_main(cells[0])
  pieces.trade(cells[0], cells[1])
  expect pieces.is_in_main(cells[1]) and not pieces.is_in_main(cells[0])
}

test "the bound is exact, unless the trade cuts a piece in two" {
  pieces = Pieces.of(:square, in_top_row([0, 1, 2, 4, 8]))
  (from, to, least, exact) =
    each((8, 3, -2, -2), (4, 3, -1, -1), (0, 6, 1, 1), (1, 6, 1, 2), (0, 8, 0, 0))
  (a, b) = (Cell { column: from, row: 0 }, Cell { column: to, row: 0 })
  var after = copy pieces
  after.trade(a, b)
  expect pieces.least_rise(a, b) == least and pieces.least_rise(b, a) == least
  expect after.stray_count() - pieces.stray_count() == exact
}

test "after any trades the pieces are as if found afresh, and no rise is under its bound" (
  seed: u32,
  shape: Shape,
) {
  var rng = random.new(seed), all = Grid.rectangle(shape, 5, 4).cells.keys()
  rng.shuffle(edit all)
  size = rng.between(1, 14)
  var pieces = Pieces.of(shape, all[..size])
  for _ in 0..30 {
    (i, j) = (rng.below(all.size), rng.below(all.size))
    least = pieces.stray_count() + pieces.least_rise(all[i], all[j])
    pieces.trade(all[i], all[j])
    all.swap(i, j)
    fresh = Pieces.of(shape, all[..size])
    expect all.all(cell => pieces.is_in_main(cell) == fresh.is_in_main(cell))
    expect least <= pieces.stray_count() and pieces.stray_count() == fresh.stray_count()
  }
}
