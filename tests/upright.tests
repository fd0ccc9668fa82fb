// Checks that evening out doesn't turn a scatter over, from what a caller can see.
import tilegrid { Grid, Item, Shape }
import ./classes { draw }

// On either axis, more pairs have their centers in the opposite order than in the same order.
fn is_turned_over(items: [Item], grid: Grid) -> Bool {
  centers = tilegrid.arrange(items, grid).cells_before_swaps.map(cell => grid.shape.center(cell))
  var across = 0, down = 0
  for i, a in items {
    for j, b in items {
      if a.x < b.x { across += (centers[j].x - centers[i].x).sign() }
      if a.y < b.y { down += (centers[j].y - centers[i].y).sign() }
    }
  }

  across < 0 or down < 0
}

fn rows_of(positions: [(Int, Int)], columns: Size, rows: Size) -> List<Int> {
  items = positions.map(((x, y)) => Item { x: F64(x), y: F64(y) })
  tilegrid.arrange(items, Grid.rectangle(:square, columns, rows)).cells.map(cell => Int(cell.row))
}

test "five items that slope down a long grid still slope down" {
  rows = rows_of([(0, 1), (3, 0), (5, 2), (7, 3), (11, 3)], 12, 4)
  expect max(rows[0], rows[1]) < min(rows[3], rows[4])

  others = rows_of([(0, 0), (5, 3), (8, 3), (26, 3), (29, 9)], 30, 10)
  expect others[0] < others[4]
}

test "a zigzag on two rows keeps its rows" {
  expect rows_of(List.filled_by(20, i => (3 * i, i % 2)), 60, 2) == List.filled_by(20, i => i % 2)
}

test "at most 4 of 200 drawn scatters are turned over on a long grid" {
  set_time_limit(120s)
  (count, columns, rows) = each((4, 20, 5), (8, 40, 4), (8, 4, 40), (12, 100, 10), (20, 30, 2))
  grid = Grid.rectangle(each(Shape.all), columns, rows)
  var state = 1, turned_over = 0
  for _ in 0..200 {
    items = List.filled_by(count, _ => Item { x: F64(draw(edit state)), y: F64(draw(edit state)) })
    turned_over += Int(is_turned_over(items, grid))
  }

  expect turned_over <= 4
}
