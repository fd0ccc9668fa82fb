// Cases of groups that are in several pieces.
import tilegrid { Cell, Grid, Item, Layout, Options, Pair, Shape, StrayCost }
import ./cells { columns_of }
import ./classes { classes, unmoved_count }
import ./rings { twice_the_area }

fn group_of(letter: Str) -> Text? {
  if letter == "-" { none } else { letter }
}

// Arranges a row of squares, where each item starts on its target. A letter is an item's group.
fn in_a_row(
  letters: Str,
  stray_cost: StrayCost = 0,
  neighbors: [Pair] = [],
  pinned: [Int] = [],
) -> Layout {
  groups = letters.words().list()
  items = List.filled_by(groups.size, i => Item {
    x: F64(i),
    y: 0.0,
    pin: if pinned.has(i) { Cell { column: i, row: 0 } } else { none },
    group: group_of(groups[i]),
  })

  options = Options { evenness: 0.0, stray_cost }
  tilegrid.arrange(items, Grid.rectangle(:square, items.size, 1), neighbors, options)
}

test "the main piece has the most items, or in a tie, the lowest index" {
  expect in_a_row("A A B A B").strays == [3, 4]
  expect in_a_row("A B A A B").strays == [0, 4]
  expect in_a_row("A B A A B A A").strays == [0, 4, 5, 6]
}

test "an item with no group is never a stray, and joins nothing" {
  expect in_a_row("- A -").strays.is_empty()
  expect in_a_row("A - A").strays == [2]
}

test "the empty name is a group's name like any other" {
  items = [
    Item { x: 0.0, y: 0.0, group: "" },
    Item { x: 1.0, y: 0.0 },
    Item { x: 2.0, y: 0.0, group: "" },
  ]

  layout = tilegrid.arrange(items, Grid.rectangle(:square, 3, 1), [], Options { evenness: 0.0 })
  expect layout.outlines.size == 1 and layout.strays == [2]
  expect layout.outlines[0].group == "" and layout.outlines[0].rings.size == 2
}

test "the strays are those of the final cells" {
  layout = in_a_row("A A -", 0, [(0, 2)], [0])
  expect columns_of(layout.cells) == [0, 2, 1] and layout.lost_neighbors.is_empty()
  expect layout.strays == [1] and layout.cost == 2_000_000
}

test "cells are only joined where they share a side" {
  shape = each(Shape.all)
  items = List.filled_by(4, i => Item {
    x: 0.0,
    y: 0.0,
    pin: Cell { column: i % 2, row: i / 2 },
    group: ["A", "B", "B", "A"][i],
  })

  expect tilegrid.arrange(items, Grid.rectangle(shape, 2, 2)).strays
    == if shape is :square { [2, 3] } else { [3] }
}

test "a piece whose ends meet at a corner has one ring, which passes that corner twice" {
  grid = Grid.from_picture(:square, ".##\n#.#\n###")
  items = grid.cells.map(pin => Item { x: 0.0, y: 0.0, pin, group: "A" })
  layout = tilegrid.arrange(items, grid)
  rings = layout.outlines.flat_map(outline => outline.rings)
  expect layout.strays.is_empty() and rings.map(ring => ring.size) == [10]
  expect rings[0].count(point => point.x == 1000 and point.y == 1000) == 2
}

test "a pair stays lost if reuniting it would cut a group in two at a higher price" {
  layout = in_a_row("A A -", 10_000_000, [(0, 2)], [0])
  expect columns_of(layout.cells) == [0, 1, 2] and layout.lost_neighbors == [(0, 2)]
  expect layout.strays.is_empty() and layout.cost == 4_000_000
}

test "a group that pins keep apart is reported, at any price" {
  price = 4_611_686_018_427_387_904
  layout = in_a_row("A - A", price, pinned: [0, 2])
  expect columns_of(layout.cells) == [0, 1, 2] and layout.strays == [2]
  expect layout.cost_before_swaps == price and layout.cost == price
}

test "a stray is brought in if that lowers the cost, and not if it only matches it" {
  free = in_a_row("A A B A B", 0)
  expect columns_of(free.cells) == [0, 1, 2, 3, 4] and free.strays == [3, 4] and free.cost == 0

  tied = in_a_row("A A B A B", 1_000_000)
  expect columns_of(tied.cells) == [0, 1, 2, 3, 4]
  expect tied.cost_before_swaps == 2_000_000 and tied.cost == 2_000_000

  joined = in_a_row("A A B A B", 1_000_001)
  expect columns_of(joined.cells) == [0, 1, 3, 2, 4] and joined.strays.is_empty()
  expect joined.cost_before_swaps == 2_000_002 and joined.cost == 2_000_000
}

test "a swap for a stray counts the pairs that it would lose" {
  layout = in_a_row("A A B A B", 3_000_000, [(1, 2), (3, 4)])
  expect columns_of(layout.cells) == [0, 1, 2, 4, 3]
  expect layout.lost_neighbors.is_empty() and layout.strays == [3]
  expect layout.cost_before_swaps == 6_000_000 and layout.cost == 5_000_000
}

test "joining a group may lose a pair" {
  layout = in_a_row("A B A", 10_000_000, [(0, 1), (1, 2)], [0])
  expect columns_of(layout.cells) == [0, 2, 1]
  expect layout.lost_neighbors == [(0, 1)] and layout.strays.is_empty()
  expect layout.cost_before_swaps == 10_000_000 and layout.cost == 6_000_000
}

test "a stray can move to a vacant cell but not into a gap, even if lost pairs are free" {
  items = [Item { x: 0.0, y: 0.0, group: "A" }, Item { x: 1.0, y: 0.0, group: "A" }]
  options = Options { evenness: 0.0, lost_pair_cost: 0, stray_cost: Int.max_value() }
  layout = tilegrid.arrange(items, Grid.from_picture(:square, "###"), [], options)
  expect columns_of(layout.cells) == [0, 1]
  expect tilegrid.arrange(items, Grid.from_picture(:square, "#.#"), [], options).strays == [1]
}

test "nine overlapping classes each end in one piece, and a full sheet barely changes" {
  (shape, side) =
    each((Shape.square, 20), (:hex_rows, 20), (:hex_columns, 20), (:square, 22), (:square, 30))
  options = Options { stray_cost: 100_000_000 }
  layout = tilegrid.arrange(classes(400), Grid.rectangle(shape, side, side), [], options)
  expect layout.strays.is_empty()
  if side == 20 { expect unmoved_count(layout) >= 300 }
}

test "without a price, those classes are left in 35 pieces" {
  layout = tilegrid.arrange(classes(400), Grid.rectangle(:square, 20, 20))
  expect layout.strays.size == 30
  expect layout.outlines.sum(outline => outline.rings.count(ring => twice_the_area(ring) > 0)) == 35
}

test "a whole stripe stays astray at the advised price, and comes in at three times that" {
  items = List.filled_by(900, i => Item {
    x: F64(i % 30),
    y: F64(i / 30),
    group: ["A", "B", "A"][i % 30 / 10],
  })

  (stray_cost, left) = each((100_000_000, 300), (300_000_000, 0))
  expect tilegrid.arrange(items, Grid.rectangle(:square, 30, 30), [], Options {
    stray_cost,
  }).strays.size == left
}
