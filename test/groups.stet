// Gathers the strays on full sheets of a real size.
import tilegrid { Grid, Options, Span }
import /tests/classes { classes, unmoved_count }

fn main() {
  check(50, 296, 5)
  check(100, 1_512, 30)
}

fn check(side: Span, strays_before: Int, most_strays: Int) {
  items = classes(side * side)
  grid = Grid.rectangle(:square, side, side)
  if tilegrid.arrange(items, grid).strays.size != strays_before { panic("the report is wrong") }

  start = Clock.monotonic()
  layout = tilegrid.arrange(items, grid, [], Options { stray_cost: 100_000_000 })
  time = Clock.monotonic() - start
  Console.print("{items.size} items: {layout.strays.size} strays are left, in {time}")
  if Set.of(layout.cells) != grid.cells { panic("an item has no cell") }
  if layout.strays.size > most_strays { panic("too many strays are left") }
  if unmoved_count(layout) * 4 < items.size * 3 { panic("too many items were moved") }
  if time >= 20s { panic("it took too long") }
}
