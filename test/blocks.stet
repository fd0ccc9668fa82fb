// Gathers groups that lie in solid blocks, at the price that README.md advises, against the clock.
import tilegrid { Grid, Item }
import /tests/scatters { draw }
import /tests/timing { timed }

fn main() {
  var state = 1
  drawn = List.filled_by(2_500, _ => in_quarters(draw(edit state), draw(edit state), 500))
  check_quarters("drawn items in opposite quarters", drawn, 50, 8s)

  lattice = List.filled_by(10_000, i => in_quarters(i % 100, i / 100, 50))
  check_quarters("a lattice in opposite quarters", lattice, 100, 90s)
}

fn in_quarters(x: Int, y: Int, middle: Int) -> Item {
  Item { x: F64(x), y: F64(y), group: if (x < middle) == (y < middle) { "A" } else { "B" } }
}

fn check_quarters(name: Str, items: [Item], side: Size, limit: Duration) {
  layout = timed(name, items, Grid.rectangle(:square, side, side), limit)
  if layout.cost * 3 > layout.cost_before_swaps { panic("the cost fell too little") }
}
