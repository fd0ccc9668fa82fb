// The cells that items are allowed to take.
import ./shapes { Cell, Coordinate, Point, Shape, max_span }

// A number of columns or rows.
pub type Span = Int where 0 <= it <= max_span

pub data Grid { shape: Shape, cells: Set<Cell> }

// Why a picture of a grid couldn't be read. Columns and rows count from 0, as a cell's do.
pub type BadPicture = unknown_mark(Cell) | too_large

pub BadPicture is Shown {
  fn text(self) -> Text {
    match self {
      :unknown_mark(cell) => "column {cell.column} of row {cell.row} isn't '#', '.' or a space"
      :too_large => "a grid has at most {max_span} columns and rows"
    }
  }
}

pub fn Grid.rectangle(shape: Shape, columns: Span, rows: Span) -> Grid {
  var cells = Set<Cell>()
  for row in 0..rows {
    for column in 0..columns { cells.add(Cell { column, row }) }
  }

  Grid { shape, cells }
}

// Reads a picture with a line for each row and a character for each column. A '#' is an allowed
// cell, and a '.' or a space is a gap. Don't indent the odd rows of hexagons.
pub fn Grid.from_picture(shape: Shape, picture: Str) -> Grid fails BadPicture {
  var cells = Set<Cell>()
  for line_index, line in picture.lines() {
    for mark_index, mark in line.bytes {
      if mark is '.' | ' ' { continue }
      column = Coordinate.of(mark_index) else fail :too_large
      row = Coordinate.of(line_index) else fail :too_large
      if mark != '#' { fail :unknown_mark(Cell { column, row }) }
      cells.add(Cell { column, row })
    }
  }

  Grid { shape, cells }
}

// Returns the bottom right corner of a drawing that holds every cell.
pub fn Grid.extent(self) -> Point {
  var extent = Point { x: 0, y: 0 }
  for cell in @cells {
    for corner in @shape.corners(cell) {
      extent = Point { x: max(extent.x, corner.x), y: max(extent.y, corner.y) }
    }
  }

  extent
}
