// For scripts: arranges items at the stray cost that README.md advises, against the clock.
import tilegrid { Grid, Item, Layout, Options }

pub fn timed(name: Str, items: [Item], grid: Grid, limit: Duration) -> Layout {
  start = Clock.monotonic()
  layout = tilegrid.arrange(items, grid, [], Options { stray_cost: 100_000_000 })
  time = Clock.monotonic() - start
  Console.print("{name}: {layout.strays.size} strays are left, in {time}")
  if time > limit { panic("it took too long") }
  layout
}
