// Gathers the strays on full sheets of a real size.
import tilegrid { Grid, Span }
import /tests/classes { classes, unmoved_count }
import /tests/timing { timed }

fn main() {
  check(50, 296, 5)
  check(100, 1_512, 30)
}

fn check(side: Span, strays_before: Int, most_strays: Int) {
  items = classes(side * side)
  grid = Grid.rectangle(:square, side, side)
  if tilegrid.arrange(items, grid).strays.size != strays_before { panic("the report is wrong") }

  layout = timed("{items.size} items", items, grid, 20s)
  if Set.of(layout.cells) != grid.cells { panic("an item has no cell") }
  if layout.strays.size > most_strays { panic("too many strays are left") }
  if unmoved_count(layout) * 4 < items.size * 3 { panic("too many items were moved") }
}
