test "a picture allows its # cells" {
  grid = Grid.from_picture(:square, ".#\r\n\n# #\n")
  expect grid.cells.keys().map(cell => (cell.column, cell.row)) == [(1, 0), (0, 2), (2, 2)]
}

test "a rectangle is a full picture" {
  expect Grid.rectangle(:hex_rows, 3, 2) == Grid.from_picture(:hex_rows, "###\n###")
  expect Grid.rectangle(:square, 0, 4).cells.is_empty()
}

test "a picture with another mark, or a cell that's too far out, is refused" {
  expect Grid.from_picture(:square, "##\n#é") fails :unknown_mark(Cell { column: 1, row: 1 })
  expect Grid.from_picture(:square, ".".repeat(max_span - 1) + "#").cells.size == 1
  expect Grid.from_picture(:square, ".".repeat(max_span) + "#") fails :too_large
  expect Grid.from_picture(:square, "\n".repeat(max_span) + "#") fails :too_large
}

test "a picture is refused for its first unknown mark, and a tab is one" {
  expect Grid.from_picture(:square, "#.x\ny##") fails :unknown_mark(Cell { column: 2, row: 0 })
  expect Grid.from_picture(:square, "#\t#") fails :unknown_mark(Cell { column: 1, row: 0 })
}

test "the extent reaches the farthest corners" {
  expect Grid.rectangle(:square, 3, 2).extent() == Point { x: 3000, y: 2000 }
  expect Grid.rectangle(:hex_rows, 3, 2).extent() == Point { x: 3500, y: 2020 }
  expect Grid.rectangle(:hex_columns, 2, 3).extent() == Point { x: 2020, y: 3500 }
}

test "any grid's extent is that of its corners" (grid: Grid) {
  corners = grid.cells.keys().flat_map(cell => grid.shape.corners(cell))
  expect grid.extent().x == (corners.map(corner => corner.x).max() else 0)
  expect grid.extent().y == (corners.map(corner => corner.y).max() else 0)
}

test "a bad picture says where it's wrong" {
  expect "{BadPicture.unknown_mark(Cell { column: 4, row: 1 })}".starts_with("column 4 of row 1 ")
}
