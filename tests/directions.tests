// Checks that close items keep their directions and stay close, from what a caller can see.
import tilegrid { Cell, Grid, Item, Options, Pair, Shape }

// Of some close pairs, how many were turned around and how many landed far apart.
data Harm { pairs: Int = 0, turned: Int = 0, far: Int = 0 }

// Joins each item to its three nearest others, with the lower index on a tie.
fn close_pairs(items: [Item]) -> Set<Pair> {
  var pairs = Set<Pair>()
  for a, item in items {
    var gaps = items.map(other => (other.x - item.x).powi(2) + (other.y - item.y).powi(2))
    gaps[a] = F64.infinity()
    for _ in 0..3 {
      b = gaps.find_min_by(gap => gap) else panic("there are items")
      pairs.add((min(a, b), max(a, b)))
      gaps[b] = F64.infinity()
    }
  }

  pairs
}

// Arranges the items on each of the grids, and adds up the harm.
fn harm_to(items: [Item], grids: [Grid], evenness: F64 = 1.0) -> Harm {
  pairs = close_pairs(items)
  var harm = Harm {}
  for grid in grids {
    cells = tilegrid.arrange(items, grid, options: Options { evenness }).cells_before_swaps
    for (a, b) in pairs {
      (from, to) = (grid.shape.center(cells[a]), grid.shape.center(cells[b]))
      (x, y) = (F64(to.x - from.x), F64(to.y - from.y))
      harm.pairs += 1
      if x * (items[b].x - items[a].x) + y * (items[b].y - items[a].y) < 0.0 { harm.turned += 1 }
      if x * x + y * y > 3000.0 * 3000.0 { harm.far += 1 }
    }
  }

  harm
}

// How many of the cells are in each quarter of a grid with an even side.
fn quarter_counts(cells: [Cell], side: Size) -> List<Int> {
  List.filled_by(
    4,
    quarter => cells.count(cell => cell.column * 2 / side + cell.row * 2 / side * 2 == quarter),
  )
}

fn little_squares() -> List<Item> {
  corners = [(0, 0), (30, 10), (10, 40), (50, 50)]
  List.filled_by(16, i => Item {
    x: F64(corners[i / 4].0 + i % 2),
    y: F64(corners[i / 4].1 + i / 2 % 2),
  })
}

const little_squares_kept = "0 1 4 5 / 2 3 6 7 / 8 9 12 13 / 10 11 14 15"

// Lists the items of a full 4 by 4 grid, row by row.
fn rows_of(cells: [Cell]) -> Text {
  order = List.filled_by(16, i => i).sorted_by(i => (cells[i].row, cells[i].column))
  List.filled_by(4, row => order[row * 4..row * 4 + 4].map(i => "{i}").join(" ")).join(" / ")
}

const four_clusters: List<(Int, Int)> = [(0, 0), (3000, 1000), (1000, 4000), (5000, 5000)]

// Deals items to the corners in turn, and puts each somewhere in a square that's 1,000 wide.
fn sheet(count: Size, corners: [(Int, Int)], seed: Int = 1) -> List<Item> {
  var state = seed
  draws = List.filled_by(2 * count, _ => {
    state = state * 48_271 % 2_147_483_647
    state % 1000
  })

  List.filled_by(count, i => {
    (x, y) = corners[i % corners.size]
    Item { x: F64(x + draws[2 * i]), y: F64(y + draws[2 * i + 1]) }
  })
}

expect sheet(3, four_clusters).map(item => (item.x, item.y))
  == [(271.0, 794.0), (3886.0, 1637.0), (1041.0, 4683.0)]

test "four little squares keep their shapes" {
  options = Options { evenness: each(1.0, 0.5, 0.0) }
  layout = tilegrid.arrange(little_squares(), Grid.rectangle(:square, 4, 4), [], options)
  expect rows_of(layout.cells) == little_squares_kept
}

test "four little squares keep their neighbors without a swap" {
  sides = [0, 4, 8, 12].flat_map(i => [(i, i + 1), (i, i + 2), (i + 1, i + 3), (i + 2, i + 3)])
  layout = tilegrid.arrange(little_squares(), Grid.rectangle(:square, 4, 4), sides)
  expect rows_of(layout.cells_before_swaps) == little_squares_kept
  expect rows_of(layout.cells) == little_squares_kept
  expect layout.lost_neighbors.is_empty()
}

test "400 items in clusters aren't shuffled, on any shape and with or without spare cells" {
  side = each(20, 22)
  grid = Grid.rectangle(each(Shape.all), side, side)
  harm = harm_to(sheet(400, four_clusters), [grid], each(1.0, 0.5))
  expect harm.pairs == 758
  expect harm.turned <= 37
  expect harm.far <= 15
}

test "400 items in clusters fill every quarter of a grid with spare cells" {
  layout = tilegrid.arrange(sheet(400, four_clusters), Grid.rectangle(:square, 22, 22))
  for count in quarter_counts(layout.cells, 22) { expect 90 <= count <= 110 }
}

test "400 items with no clusters aren't shuffled" {
  harm = harm_to(sheet(400, [(0, 0)]), [Grid.rectangle(:square, 20, 20)])
  expect harm.pairs == 748
  expect harm.turned <= 37
  expect harm.far <= 14
}

test "2,500 items in clusters aren't shuffled" {
  set_time_limit(120s)
  harm = harm_to(sheet(2500, four_clusters), [Grid.rectangle(:square, 50, 50)])
  expect harm.pairs == 4688
  expect harm.turned <= 234
  expect harm.far <= 93
}

test "a far column doesn't squash the other three together" {
  items = List.filled_by(16, i => Item { x: [0.0, 1.0, 2.0, 1e9][i % 4], y: F64(i / 4) })
  expect tilegrid.arrange(items, Grid.rectangle(:square, 4, 4)).cells
    == List.filled_by(16, i => Cell { column: i % 4, row: i / 4 })
}
