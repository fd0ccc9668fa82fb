// Cases of grids that don't start at column 0 and row 0.
import tilegrid { Cell, Grid, Item, Shape }

fn five_items() -> List<Item> {
  [(9.0, 19.0), (12.0, 9.0), (16.0, 6.0), (5.0, 11.0), (15.0, 3.0)].map(((x, y)) => Item { x, y })
}

test "two dots before each line of a picture only move the layout two columns right" {
  plain = tilegrid.arrange(five_items(), Grid.rectangle(:square, 4, 4))
  shifted = tilegrid.arrange(five_items(), Grid.from_picture(:square, "..####\n".repeat(4)))
  expect shifted.cells == plain.cells.map(cell => Cell { ..cell, column: cell.column + 2 })
  expect shifted.targets.map(target => (target.x - 2000, target.y))
    == plain.targets.map(target => (Int(target.x), target.y))
  expect shifted.cost == plain.cost
}

fn far_off(cell: Cell) -> Cell {
  Cell { column: cell.column + 99_000, row: cell.row + 50_000 }
}

test "a grid that's far from the origin gets the same layout, on any shape" {
  grid = Grid.rectangle(each(Shape.all), 4, 4)
  plain = tilegrid.arrange(five_items(), grid)
  shifted = tilegrid.arrange(five_items(), Grid { ..grid, cells: Set.of(grid.cells.map(far_off)) })
  expect shifted.cells == plain.cells.map(far_off) and shifted.cost == plain.cost
}
