// Cases of groups that are in several pieces.
import tilegrid { Cell, Grid, Item, Layout, Options, Pair, Shape, StrayCost }

fn group_of(letter: Str) -> Text? {
  if letter == "-" { none } else { letter }
}

// Arranges a row of squares, where each item starts on its target. A letter is an item's group.
fn in_a_row(
  letters: Str,
  stray_cost: StrayCost = 0,
  neighbors: [Pair] = [],
  pinned: [Int] = [],
) -> Layout {
  groups = letters.words().list()
  items = List.filled_by(groups.size, i => Item {
    x: F64(i),
    y: 0.0,
    pin: if pinned.has(i) { Cell { column: i, row: 0 } } else { none },
    group: group_of(groups[i]),
  })

  options = Options { evenness: 0.0, stray_cost }
  tilegrid.arrange(items, Grid.rectangle(:square, items.size, 1), neighbors, options)
}

fn columns(layout: Layout) -> List<Int> { layout.cells.map(cell => Int(cell.column)) }

test "the main piece has the most items, or in a tie, the lowest index" {
  expect in_a_row("A A B A B").strays == [3, 4]
  expect in_a_row("A B A A B").strays == [0, 4]
  expect in_a_row("A B A A B A A").strays == [0, 4, 5, 6]
}

test "an item with no group is never a stray, and joins nothing" {
  expect in_a_row("- A -").strays.is_empty()
  expect in_a_row("A - A").strays == [2]
}

test "the strays are those of the final cells" {
  layout = in_a_row("A A -", 0, [(0, 2)], [0])
  expect columns(layout) == [0, 2, 1] and layout.lost_neighbors.is_empty()
  expect layout.strays == [1] and layout.cost == 2_000_000
}

test "cells are only joined where they share a side" {
  shape = each(Shape.all)
  items = List.filled_by(4, i => Item {
    x: 0.0,
    y: 0.0,
    pin: Cell { column: i % 2, row: i / 2 },
    group: ["A", "B", "B", "A"][i],
  })

  expect tilegrid.arrange(items, Grid.rectangle(shape, 2, 2)).strays
    == if shape is :square { [2, 3] } else { [3] }
}

test "a pair stays lost if joining it would cut a group in two at a higher price" {
  layout = in_a_row("A A -", 10_000_000, [(0, 2)], [0])
  expect columns(layout) == [0, 1, 2] and layout.lost_neighbors == [(0, 2)]
  expect layout.strays.is_empty() and layout.cost == 4_000_000
}

test "a group that pins keep apart is reported, at any price" {
  price = 4_611_686_018_427_387_904
  layout = in_a_row("A - A", price, pinned: [0, 2])
  expect columns(layout) == [0, 1, 2] and layout.strays == [2]
  expect layout.cost_before_swaps == price and layout.cost == price
}
