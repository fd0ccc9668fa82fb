// Arranges inputs of a real size, and checks the results from outside.
import random
import tilegrid { Cell, Grid, Item, Layout, Options, Pair }

fn main() {
  var rng = random.new(7)
  items = List.filled_by(10_000, i => {
    cluster = F64(i % 5)
    Item { x: cluster * 9.0 + rng.normal(), y: cluster * cluster + rng.normal(), group: "{i % 5}" }
  })

  chain = List.filled_by(9_995, i => (i, i + 5))
  check("a full sheet", items, Grid.rectangle(:square, 100, 100), chain, 1.0)
  check("a crowded map", items[..3_000], Grid.rectangle(:hex_rows, 60, 55), chain[..2_995], 0.2)
  check("a huge grid", items[..50], Grid.rectangle(:hex_columns, 700, 700), chain[..45], 1.0)

  star = List.filled_by(2_499, i => (0, i + 1))
  check("one neighbor of all", items[..2_500], Grid.rectangle(:square, 50, 50), star, 1.0)
  check_directions(items, Grid.rectangle(:square, 100, 100))
}

// A sheet of this size is untangled in dozens of patches.
fn check_directions(items: [Item], grid: Grid) {
  cells = tilegrid.arrange(items, grid).cells
  var turned = 0
  for a, item in items {
    var gaps = items.map(other => (other.x - item.x).powi(2) + (other.y - item.y).powi(2))
    gaps[a] = F64.infinity()
    b = gaps.find_min_by(gap => gap) else panic("there are items")
    across = (items[b].x - item.x) * F64(cells[b].column - cells[a].column)
    down = (items[b].y - item.y) * F64(cells[b].row - cells[a].row)
    if across + down < 0.0 { turned += 1 }
  }

  Console.print("{turned} items are the wrong way around from their nearest")
  if turned > items.size * 5 / 100 { panic("close items were shuffled") }
}

fn check(name: Str, items: [Item], grid: Grid, neighbors: [Pair], evenness: F64) {
  start = Clock.monotonic()
  options = Options { evenness }
  layout = tilegrid.arrange(items, grid, neighbors, options)
  check_layout(layout, items, grid, neighbors)
  Console.print("{name}: {layout.lost_neighbors.size} pairs lost, in {Clock.monotonic() - start}")
  check_move(layout, items, grid, neighbors, options)
}

fn check_layout(layout: Layout, items: [Item], grid: Grid, neighbors: [Pair]) {
  taken = Set.of(layout.cells)
  lost = neighbors.filter(((a, b)) => not grid.shape.touches(layout.cells[a], layout.cells[b]))
  if taken.size != items.size or not grid.cells.has_all(taken) { panic("an item has no cell") }
  if layout.lost_neighbors != lost { panic("the report is wrong") }
}

// Moves the first item to the last one's cell, and back.
fn check_move(layout: Layout, items: [Item], grid: Grid, neighbors: [Pair], options: Options) {
  (from, to) = (layout.cells[0], layout.cells[items.size - 1])
  start = Clock.monotonic()
  moved = tilegrid.move_item(layout, items, grid, neighbors, options, 0, to)
  Console.print("  and a move in {Clock.monotonic() - start}")
  check_layout(moved, items, grid, neighbors)
  if moved.cells[0] != to { panic("the item didn't move") }

  back = tilegrid.move_item(moved, items, grid, neighbors, options, 0, from)
  if back != layout { panic("moving back didn't restore the layout") }
}
