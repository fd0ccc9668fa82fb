// Gathers groups that lie in solid blocks, at the price that README.md advises, against the clock.
import random
import tilegrid { Grid, Item, Layout, Options, Shape }
import /tests/classes { draw }

fn main() {
  var state = 1
  drawn = List.filled_by(2_500, _ => in_quarters(draw(edit state), draw(edit state), 500))
  check_quarters("drawn items in opposite quarters", drawn, 50, 8s)

  lattice = List.filled_by(10_000, i => in_quarters(i % 100, i / 100, 50))
  check_quarters("a lattice in opposite quarters", lattice, 100, 90s)

  for seed in 0..12 { check_patchwork(seed) }
}

fn in_quarters(x: Int, y: Int, middle: Int) -> Item {
  Item { x: F64(x), y: F64(y), group: if (x < middle) == (y < middle) { "A" } else { "B" } }
}

fn check_quarters(name: Str, items: [Item], side: Size, limit: Duration) {
  layout = timed(name, items, Grid.rectangle(:square, side, side), limit)
  if layout.cost * 3 > layout.cost_before_swaps { panic("the cost fell too little") }
}

// However a sheet is cut into blocks, and those are dealt to groups, it takes only seconds.
fn check_patchwork(seed: Size) {
  var rng = random.new(seed)
  (across, down, group_count) = (rng.between(2, 4), rng.between(2, 4), rng.between(2, 3))
  items = List.filled_by(2_500, _ => {
    (x, y) = (rng.below(1000), rng.below(1000))
    Item { x: F64(x), y: F64(y), group: "{(x * across / 1000 + y * down / 1000) % group_count}" }
  })

  grid = Grid.rectangle(Shape.all[seed % 3], 50, rng.between(50, 52))
  _ = timed("{across} by {down} blocks in {group_count} groups", items, grid, 12s)
}

fn timed(name: Str, items: [Item], grid: Grid, limit: Duration) -> Layout {
  start = Clock.monotonic()
  layout = tilegrid.arrange(items, grid, [], Options { stray_cost: 100_000_000 })
  time = Clock.monotonic() - start
  Console.print("{name}: {layout.strays.size} strays are left, in {time}")
  if time > limit { panic("it took too long") }
  layout
}
