// Checks that evening out doesn't turn a scatter over, from what a caller can see.
import random
import tilegrid { Grid, Item, Shape }
import ./scatters { Hubs, Scatter, draw, items_of }

// On each axis, how many more pairs have their centers in the same order than in the opposite one.
fn leads(items: [Item], grid: Grid) -> (Int, Int) {
  centers = tilegrid.arrange(items, grid).cells_before_swaps.map(cell => grid.shape.center(cell))
  var across = 0, down = 0
  for i, a in items {
    for j, b in items {
      if a.x < b.x { across += (centers[j].x - centers[i].x).sign() }
      if a.y < b.y { down += (centers[j].y - centers[i].y).sign() }
    }
  }

  (across, down)
}

fn is_turned_over(items: [Item], grid: Grid) -> Bool {
  (across, down) = leads(items, grid)
  across < 0 or down < 0
}

fn rows_of(positions: [(Int, Int)], columns: Size, rows: Size) -> List<Int> {
  items = positions.map(((x, y)) => Item { x: F64(x), y: F64(y) })
  tilegrid.arrange(items, Grid.rectangle(:square, columns, rows)).cells.map(cell => Int(cell.row))
}

test "five items that slope down a long grid still slope down" {
  rows = rows_of([(0, 1), (3, 0), (5, 2), (7, 3), (11, 3)], 12, 4)
  expect max(rows[0], rows[1]) < min(rows[3], rows[4])

  others = rows_of([(0, 0), (5, 3), (8, 3), (26, 3), (29, 9)], 30, 10)
  expect others[0] < others[4]
}

test "a zigzag on two rows keeps its rows" {
  expect rows_of(List.filled_by(20, i => (3 * i, i % 2)), 60, 2) == List.filled_by(20, i => i % 2)
}

test "at most 4 of 200 drawn scatters are turned over on a long grid" {
  set_time_limit(120s)
  (count, columns, rows) = each((4, 20, 5), (8, 40, 4), (8, 4, 40), (12, 100, 10), (20, 30, 2))
  grid = Grid.rectangle(each(Shape.all), columns, rows)
  var state = 1, turned_over = 0
  for _ in 0..200 {
    items = List.filled_by(count, _ => Item { x: F64(draw(edit state)), y: F64(draw(edit state)) })
    turned_over += Int(is_turned_over(items, grid))
  }

  expect turned_over <= 4
}

// The scatters that the limits here were measured on.
const kinds: List<Scatter> = [:even, :sloping, :clusters, :skewed, :rounded]
const hubs = Hubs { fewest: 2, most: 5, side: 6.0 }

test "at most 2% of scatters of any kind are turned over, however long and roomy the rectangle" {
  set_time_limit(120s)
  (shape, scatter) = (each(Shape.all), each(kinds))
  var rng = random.new(1), turned_over = 0
  for _ in 0..100 {
    short = rng.between(2, [2, 4, 8][rng.below(3)])
    long = short * rng.between(1, [5, 40][rng.below(2)])
    (columns, rows) = if rng.chance(0.5) { (long, short) } else { (short, long) }
    count = rng.between(2, min(columns * rows, [6, 12, 40][rng.below(3)]))
    items = items_of(edit rng, scatter, count, hubs)
    turned_over += Int(is_turned_over(items, Grid.rectangle(shape, columns, rows)))
  }

  expect turned_over <= 2
}

// Rows that were dealt at random would only be turned over half of the time. Two rows can give a
// lead of little more than half of the pairs, since the rest share a row.
test "a few items on a long grid keep their order along it, and most of their order across it" {
  (count, columns, rows) = each((8, 40, 4), (20, 200, 2), (50, 300, 3))
  grid = Grid.rectangle(each(Shape.all), columns, rows)
  var rng = random.new(1), along = 0, across = 0
  for _ in 0..10 {
    lead = leads(items_of(edit rng, :even, count, hubs), grid)
    (along, across) = (along + lead.0, across + lead.1)
  }

  pairs = 10 * count * (count - 1) / 2
  expect along >= pairs * 95 / 100 and across >= pairs * 40 / 100
}

// Filling the corners that a sloping scatter leaves empty takes its items against the slope.
test "a few sloping items aren't turned over on a grid that's only a little long" {
  (count, columns, rows) = each((4, 10, 5), (5, 3, 2), (8, 20, 10))
  grid = Grid.rectangle(each(Shape.all), columns, rows)
  var rng = random.new(1), turned_over = 0
  for _ in 0..50 {
    turned_over += Int(is_turned_over(items_of(edit rng, :sloping, count, hubs), grid))
  }

  expect turned_over <= 1
}
