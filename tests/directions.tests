// Checks that close items keep their directions and stay close, from what a caller can see.
import random
import tilegrid { Cell, Grid, Item, Options, Pair, Shape }
import ./model { random_request }
import ./scatters { four_clusters, sheet }

// Of some close pairs, how many were turned around and how many landed far apart.
data Harm { pairs: Int = 0, turned: Int = 0, far: Int = 0 }

// Pairs each item to its three nearest others, with the lower index on a tie.
fn close_pairs(items: [Item]) -> Set<Pair> {
  var pairs = Set<Pair>()
  for a, item in items {
    var gaps = items.map(other => (other.x - item.x).powi(2) + (other.y - item.y).powi(2))
    gaps[a] = F64.infinity()
    for _ in 0..3 {
      b = gaps.find_min_by(gap => gap) else panic("there are items")
      pairs.add((min(a, b), max(a, b)))
      gaps[b] = F64.infinity()
    }
  }

  pairs
}

// Arranges the items on each of the grids, and adds up the harm.
fn harm_to(items: [Item], grids: [Grid], evenness: F64 = 1.0) -> Harm {
  pairs = close_pairs(items)
  var harm = Harm {}
  for grid in grids {
    cells = tilegrid.arrange(items, grid, options: Options { evenness }).cells_before_swaps
    for (a, b) in pairs {
      (from, to) = (grid.shape.center(cells[a]), grid.shape.center(cells[b]))
      (x, y) = (F64(to.x - from.x), F64(to.y - from.y))
      harm.pairs += 1
      if x * (items[b].x - items[a].x) + y * (items[b].y - items[a].y) < 0.0 { harm.turned += 1 }
      if x * x + y * y > 3000.0 * 3000.0 { harm.far += 1 }
    }
  }

  harm
}

fn little_squares() -> List<Item> {
  corners = [(0, 0), (30, 10), (10, 40), (50, 50)]
  List.filled_by(16, i => Item {
    x: F64(corners[i / 4].0 + i % 2),
    y: F64(corners[i / 4].1 + i / 2 % 2),
  })
}

const little_squares_kept = "0 1 4 5 / 2 3 6 7 / 8 9 12 13 / 10 11 14 15"

// Lists the items of a full 4 by 4 grid, row by row.
fn rows_of(cells: [Cell]) -> Text {
  order = List.filled_by(16, i => i).sorted_by(i => (cells[i].row, cells[i].column))
  List.filled_by(4, row => order[row * 4..row * 4 + 4].map(i => "{i}").join(" ")).join(" / ")
}

test "four little squares keep their shapes" {
  options = Options { evenness: each(1.0, 0.5, 0.0) }
  layout = tilegrid.arrange(little_squares(), Grid.rectangle(:square, 4, 4), [], options)
  expect rows_of(layout.cells) == little_squares_kept
}

test "four little squares keep their neighbors without a swap" {
  sides = [0, 4, 8, 12].flat_map(i => [(i, i + 1), (i, i + 2), (i + 1, i + 3), (i + 2, i + 3)])
  layout = tilegrid.arrange(little_squares(), Grid.rectangle(:square, 4, 4), sides)
  expect rows_of(layout.cells_before_swaps) == little_squares_kept
  expect rows_of(layout.cells) == little_squares_kept
  expect layout.lost_neighbors.is_empty()
}

test "400 items in clusters aren't shuffled, on any shape and with or without spare cells" {
  side = each(20, 22)
  grid = Grid.rectangle(each(Shape.all), side, side)
  harm = harm_to(sheet(400, four_clusters), [grid], each(1.0, 0.5))
  expect harm.pairs == 758
  expect harm.turned <= 37
  expect harm.far <= 15
}

test "400 items with no clusters aren't shuffled" {
  harm = harm_to(sheet(400, [(0, 0)]), [Grid.rectangle(:square, 20, 20)])
  expect harm.pairs == 748
  expect harm.turned <= 37
  expect harm.far <= 14
}

test "2,500 items in clusters aren't shuffled" {
  set_time_limit(120s)
  harm = harm_to(sheet(2500, four_clusters), [Grid.rectangle(:square, 50, 50)])
  expect harm.pairs == 4688
  expect harm.turned <= 234
  expect harm.far <= 93
}

test "a far column doesn't squash the other three together" {
  items = List.filled_by(16, i => Item { x: [0.0, 1.0, 2.0, 1e9][i % 4], y: F64(i / 4) })
  expect tilegrid.arrange(items, Grid.rectangle(:square, 4, 4)).cells
    == List.filled_by(16, i => Cell { column: i % 4, row: i / 4 })
}

// A sheet takes about half a second, so a test draws only this many.
const sheet_count = 24

fn every_shape(side: Size) -> List<Grid> {
  Shape.all.map(shape => Grid.rectangle(shape, side, side))
}

// Half of the sheets fill their grid, and the others leave up to a fifth of it spare.
fn random_sheet(edit rng: random.Rng, side: Size, corners: [(Int, Int)]) -> List<Item> {
  spare = if rng.chance(0.5) { 0 } else { rng.between(1, side * side / 5) }
  sheet(side * side - spare, corners, rng.between(1, 1_000_000))
}

fn random_evenness(edit rng: random.Rng) -> F64 {
  if rng.chance(0.5) { 1.0 } else { F64(rng.between(0, 20)) / 20.0 }
}

test "with a cluster in each quarter, at most 5% of close pairs are turned and 2% far" {
  var rng = random.new(each(0..sheet_count))
  side = rng.between(16, 20)
  corners = List.filled_by(4, i => (i % 2 * 4000 + rng.below(1500), i / 2 * 4000 + rng.below(1500)))
  items = random_sheet(edit rng, side, corners)
  harm = harm_to(items, [Grid.rectangle(each(Shape.all), side, side)], random_evenness(edit rng))
  expect harm.turned <= harm.pairs * 5 / 100
  expect harm.far <= harm.pairs * 2 / 100
}

// The grid is 10 to 32 cells a side. MEASUREMENTS.md's table of allowances was measured on seeds
// 0 to 999.
fn harm_to_drawn_sheet(seed: Size, corners: [(Int, Int)]) -> Harm {
  var rng = random.new(seed)
  side = rng.between(10, 32)
  items = random_sheet(edit rng, side, corners)
  harm_to(items, [Grid.rectangle(Shape.all[seed % 3], side, side)], random_evenness(edit rng))
}

test "with no clusters, at most 5% of close pairs are turned and 2% far" {
  harm = harm_to_drawn_sheet(each(0..sheet_count), [(0, 0)])
  expect harm.turned <= harm.pairs * 5 / 100
  expect harm.far <= harm.pairs * 2 / 100
}

// Three clusters can't fill a square without being bent. Of a thousand seeds, 501 has the most far
// pairs, and 928 has over 2% even at evenness 0.
test "with three clusters in a triangle, at most 5% of close pairs are turned and 4% far" {
  seeds = List.filled_by(sheet_count, i => i) + [501, 928]
  harm = harm_to_drawn_sheet(seeds[each(0..seeds.size)], [(0, 0), (5000, 500), (2500, 4500)])
  expect harm.turned <= harm.pairs * 5 / 100
  expect harm.far <= harm.pairs * 4 / 100
}

// Clusters that happen to be in a line are stretched into strips, which costs more pairs.
test "with clusters anywhere, at most 10% of close pairs are turned and 15% far" {
  var rng = random.new(each(0..sheet_count))
  side = rng.between(12, 18)
  corners = List.filled_by(rng.between(1, 8), _ => (rng.below(6000), rng.below(6000)))
  items = random_sheet(edit rng, side, corners)
  harm = harm_to(items, [Grid.rectangle(each(Shape.all), side, side)], random_evenness(edit rng))
  expect harm.turned <= harm.pairs * 10 / 100
  expect harm.far <= harm.pairs * 15 / 100
}

test "a log-normal scatter has at most 5% of its close pairs turned, and a quarter far" {
  var rng = random.new(each(0..3))
  items =
    List.filled_by(400, _ => Item { x: (2.0 * rng.normal()).exp(), y: (2.0 * rng.normal()).exp() })
  harm = harm_to(items, [Grid.rectangle(:square, 20, 20)])
  expect harm.turned <= harm.pairs * 5 / 100
  expect harm.far <= harm.pairs * 25 / 100
}

// So two items that are level are never mirrored, and no two are the wrong way around on both axes.
test "on a small full grid, a pair only loses its order on one axis to keep it on the other" (
  seed: u32,
  shape: Shape,
) {
  var rng = random.new(seed)
  allowed = Grid.rectangle(shape, rng.between(1, 8), rng.between(1, 8)).cells
    .keys()
    .filter(_ => rng.chance(0.9))
  items =
    allowed.map(_ => Item { x: 5.0.powi(rng.below(12)), y: F64(rng.below(3) * 50 + rng.below(4)) })
  centers = tilegrid.arrange(items, Grid { shape, cells: Set.of(allowed) }).cells
    .map(cell => shape.center(cell))
  for i, a in items {
    for j, b in items {
      across = (b.x - a.x) * F64(centers[j].x - centers[i].x)
      down = (b.y - a.y) * F64(centers[j].y - centers[i].y)
      expect min(across, down) >= 0.0 or max(across, down) > 0.0
    }
  }
}

test "a far outlier doesn't shuffle the other items" {
  (x, y) = each((1e9, 0.0), (-1e9, 1e9))
  items = sheet(399, four_clusters) + [Item { x, y }]
  harm = harm_to(items, every_shape(each(20, 22)), each(1.0, 0.5))
  expect harm.turned <= harm.pairs * 5 / 100
  expect harm.far <= harm.pairs * 2 / 100
}

test "at evenness 1, it makes no difference how far off an outlier is" {
  items = sheet(each(99, 80), four_clusters)
  grid = Grid.rectangle(each(Shape.all), 10, 10)
  expect tilegrid.arrange(items + [Item { x: 1e300, y: -1e9 }], grid)
    == tilegrid.arrange(items + [Item { x: 6001.0, y: -1.0 }], grid)
}

test "a large scatter that's nearly a grid keeps its shape" {
  var rng = random.new(1)
  grid = Grid.rectangle(each(Shape.all), 36, 25)
  cells = grid.cells.keys()
  centers = cells.map(cell => grid.shape.center(cell))
  items = centers.map(at => Item { x: F64(at.x + rng.below(400)), y: F64(at.y + rng.below(400)) })
  expect tilegrid.arrange(items, grid, options: Options { evenness: each(1.0, 0.5) }).cells == cells
}

test "at evenness 0, a far column doesn't mix up the other three" {
  items = List.filled_by(16, i => Item { x: [0.0, 1.0, 2.0, 1e9][i % 4], y: F64(i / 4) })
  grid = Grid.rectangle(:square, 4, 4)
  options = Options { evenness: 0.0 }
  expect tilegrid.arrange(items, grid, [], options).cells == grid.cells.keys()
  expect tilegrid.arrange(items.reversed(), grid, [], options).cells == grid.cells.keys().reversed()
}

// Stretching brings most of these items within a thousandth of a cell, so they share their targets.
test "with little or no evening, a far outlier or very tight clusters don't shuffle a sheet" {
  var rng = random.new(each(0..4))
  side = rng.between(18, 22)
  scale = each(1000, 10_000, 1_000_000)
  items = if each(true, false) {
    random_sheet(edit rng, side, [(0, 0)])[1..]
      + [Item { x: F64(1000 * scale), y: F64(-1000 * scale) }]
  } else {
    random_sheet(edit rng, side, four_clusters.map(((x, y)) => (x * scale, y * scale)))
  }

  harm = harm_to(items, every_shape(side), each(0.0, 0.0001))
  expect harm.turned <= harm.pairs * 5 / 100
  expect harm.far <= harm.pairs * 2 / 100
}

test "a scatter that's already a grid keeps its shape" (seed: u32, shape: Shape) {
  var rng = random.new(seed)
  grid = Grid.rectangle(shape, rng.between(1, 7), rng.between(1, 7))
  var cells = grid.cells.keys()
  rng.shuffle(edit cells)
  items = cells.map(cell => Item {
    x: F64(shape.center(cell).x) * 3.0,
    y: F64(shape.center(cell).y) - 9.0,
  })

  expect tilegrid.arrange(items, grid, options: Options { evenness: rng.float() }).cells == cells
}

test "at evenness 1, items fill a single row or column in the order of their positions" (
  seed: u32,
  is_row: Bool,
) {
  var rng = random.new(seed), ranks = List.filled_by(rng.between(1, 40), i => i)
  rng.shuffle(edit ranks)
  items = ranks.map(rank => {
    (along, aside) = (1.5.powi(rank), rng.float())
    if is_row { Item { x: along, y: aside } } else { Item { x: aside, y: along } }
  })

  (columns, rows) = if is_row { (items.size, 1) } else { (1, items.size) }
  cells = tilegrid.arrange(items, Grid.rectangle(:square, columns, rows)).cells
  expect cells.map(cell => cell.column + cell.row) == ranks
}

// Items that are nearly level can end up either way around, so this counts over many scatters.
test "on a grid with spare cells, at most a tenth of all directions are reversed" {
  (side, count) = each((2, 3), (3, 3), (3, 5), (3, 7), (4, 6), (6, 20))
  var rng = random.new(1), reversed = 0, directions = 0
  for trial in 0..90 {
    shape = Shape.all[trial % 3]
    items = List.filled_by(count, _ => Item { x: rng.float(), y: rng.float() })
    cells = tilegrid.arrange(items, Grid.rectangle(shape, side, side)).cells
    centers = cells.map(cell => shape.center(cell))
    directions += count * (count - 1)
    for i, a in items {
      for j, b in items {
        if a.x < b.x and centers[i].x > centers[j].x { reversed += 1 }
        if a.y < b.y and centers[i].y > centers[j].y { reversed += 1 }
      }
    }
  }

  expect reversed <= directions / 10
}

// A pair is backward if it loses its order on one axis without keeping it on the other.
test "before the swaps, two items are only backward if trading their cells would add displacement" (
  seed: u32,
) {
  base = each(1.1, 100.0)
  var request = random_request(seed, 6, 36)
  for edit item in request.items { (item.x, item.y) = (base.pow(item.x), base.pow(item.y)) }
  layout = request.layout()
  cells = layout.cells_before_swaps
  y_sign = if request.options.y_axis is :down { 1.0 } else { -1.0 }
  for i, a in request.items {
    for j, b in request.items[..i] {
      (from, to) = (request.center(cells[i]), request.center(cells[j]))
      across = (b.x - a.x) * F64(to.0 - from.0)
      down = (b.y - a.y) * y_sign * F64(to.1 - from.1)
      if min(across, down) >= 0.0 or max(across, down) > 0.0 { continue }

      var traded = copy cells
      traded.swap(i, j)
      if request.allows(traded) {
        expect request.displacement(layout.targets, traded)
          > request.displacement(layout.targets, cells)
      }
    }
  }
}
