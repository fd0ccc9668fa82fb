import /tests/cells { cell_at }

test "odd lines of hexagons are shifted by half a cell" {
  expect Shape.square.center(cell_at(2, 1)) == Point { x: 2500, y: 1500 }
  expect Shape.hex_rows.center(cell_at(2, 1)) == Point { x: 3000, y: 1443 }
  expect Shape.hex_columns.center(cell_at(1, 2)) == Point { x: 1443, y: 3000 }
}

test "squares that meet at a corner don't touch" {
  expect Shape.square.touches(cell_at(0, 0), cell_at(0, 1))
  expect not Shape.square.touches(cell_at(0, 0), cell_at(1, 1))
}

test "cells touch exactly when they have two corners in common" {
  shape = each(Shape.all)
  cells = List.filled_by(25, at => cell_at(at % 5, at / 5))
  for a in cells {
    for b in cells {
      common = shape.corners(a).count(corner => shape.corners(b).has(corner))
      expect shape.touches(a, b) == (common == 2)
    }
  }
}

test "the cell across a side has that side too, in the other direction" (shape: Shape, cell: Cell) {
  count = shape.side_count()
  for side in 0..count {
    other = shape.across(cell, side) else continue
    opposite = (side + count / 2) % count
    expect shape.corner(cell, side) == shape.corner(other, (opposite + 1) % count)
    expect shape.corner(cell, (side + 1) % count) == shape.corner(other, opposite)
  }
}

test "the first and last cells have corners, and nothing beyond them" {
  shape = each(Shape.all)
  cell = each(cell_at(0, 0), cell_at(max_span - 1, max_span - 1))
  expect shape.corners(cell).size == shape.side_count()
  beside = List.filled_by(shape.side_count(), side => shape.across(cell, side))
  expect beside.count(other => other is not none) == 2
}
