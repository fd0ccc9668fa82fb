// A sample for tests and scripts: nine classes of items, which overlap slightly.
import tilegrid { Item, Layout }
import ./scatters { draw }

pub fn classes(count: Size) -> List<Item> {
  var state = 1, items = List<Item>()
  for i in 0..count {
    x = 1300 * (i % 3) + draw(edit state) + draw(edit state)
    y = 1300 * (i / 3 % 3) + draw(edit state) + draw(edit state)
    items.push(Item { x: F64(x), y: F64(y), group: "{i % 9}" })
  }

  items
}

// How many items end in the cell that they had before the swaps.
pub fn unmoved_count(layout: Layout) -> Int {
  var count = 0
  for i, cell in layout.cells { count += Int(cell == layout.cells_before_swaps[i]) }
  count
}
