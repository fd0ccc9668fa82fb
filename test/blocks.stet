// Gathers groups that lie in solid blocks, at the price that README.md advises, against the clock.
import tilegrid { Grid, Item, Options, Span }
import /tests/classes { draw }

fn main() {
  var state = 1
  drawn = List.filled_by(2_500, _ => in_quarters(draw(edit state), draw(edit state), 500))
  check("drawn items in opposite quarters", drawn, 50, 8s)

  lattice = List.filled_by(10_000, i => in_quarters(i % 100, i / 100, 50))
  check("a lattice in opposite quarters", lattice, 100, 90s)
}

fn in_quarters(x: Int, y: Int, middle: Int) -> Item {
  Item { x: F64(x), y: F64(y), group: if (x < middle) == (y < middle) { "A" } else { "B" } }
}

fn check(name: Str, items: [Item], side: Span, limit: Duration) {
  grid = Grid.rectangle(:square, side, side)
  start = Clock.monotonic()
  layout = tilegrid.arrange(items, grid, [], Options { stray_cost: 100_000_000 })
  time = Clock.monotonic() - start
  Console.print("{name}: {layout.strays.size} strays are left, in {time}")
  if layout.cost * 3 > layout.cost_before_swaps { panic("the cost fell too little") }
  if time > limit { panic("it took too long") }
}
