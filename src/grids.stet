// The cells that items are allowed to take.
import ./geometry { center_of }
import ./shapes { Cell, Coordinate, Point, Shape, max_span }

// A number of columns or rows.
pub type Span = Int where 0 <= it <= max_span

pub data Grid { shape: Shape, cells: Set<Cell> }

// Why a picture of a grid couldn't be read. Columns and rows count from 0, as a cell's do.
pub type BadPicture = unknown_mark(Cell) | too_large

pub BadPicture is Shown {
  fn text(self) -> Text {
    match self {
      :unknown_mark(cell) => "column {cell.column} of row {cell.row} isn't '#', '.' or a space"
      :too_large => "a grid has at most {max_span} columns and rows"
    }
  }
}

pub fn Grid.rectangle(shape: Shape, columns: Span, rows: Span) -> Grid {
  claim result.shape == shape
  claim every cell: Cell {
    result.cells.has(cell) == (cell.column < columns and cell.row < rows)
  }

  var cells = Set<Cell>()
  for row in 0..rows {
    for column in 0..columns { cells.add(Cell { column, row }) }
  }

  Grid { shape, cells }
}

// Reads a picture with a line for each row and a character for each column. A '#' is an allowed
// cell, and a '.' or a space is a gap. Don't indent the odd rows of hexagons.
pub fn Grid.from_picture(shape: Shape, picture: Str) -> Grid fails BadPicture {
  spec lines = picture.lines()
  claim succeeds == every row, line in lines {
    every column in 0..line.size { is_readable(line[column], column, row) }
  }

  claim if succeeds { result.shape == shape }
  claim if succeeds {
    every cell: Cell { result.cells.has(cell) == is_marked(lines, cell) }
  }

  var cells = Set<Cell>()
  for line_index, line in picture.lines() {
    for mark_index, mark in line.bytes {
      invariant every cell: Cell {
        cells.has(cell)
          == ((cell.row < line_index or (cell.row == line_index and cell.column < mark_index))
            and is_marked(lines, cell))
      }

      if mark is '.' | ' ' { continue }
      column = Coordinate.of(mark_index) else fail :too_large
      row = Coordinate.of(line_index) else fail :too_large
      if mark != '#' { fail :unknown_mark(Cell { column, row }) }
      cells.add(Cell { column, row })
    }
  }

  Grid { shape, cells }
}

spec fn is_readable(mark: u8, column: Int, row: Int) -> Bool {
  mark == '.' or mark == ' ' or (mark == '#' and column <= 99_999 and row <= 99_999)
}

spec fn is_marked(lines: [Str], cell: Cell) -> Bool {
  cell.row < lines.size
    and cell.column < lines[cell.row].size
    and lines[cell.row][cell.column] == '#'
}

// Returns the bottom right corner of a drawing that holds every cell.
pub fn Grid.extent(self) -> Point {
  var extent = Point { x: 0, y: 0 }
  for cell in @cells {
    for corner in @shape.corners(cell) {
      extent = Point { x: max(extent.x, corner.x), y: max(extent.y, corner.y) }
    }
  }

  extent
}

// Returns the width and the height of the blank space to the left of every cell, and above them
// all.
internal fn Grid.margin(self) -> Point {
  claim every cell in @cells {
    result.x <= center_of(@shape, cell).x and result.y <= center_of(@shape, cell).y
  }

  centers = @cells.keys().map(cell => @shape.center(cell))
  first = @shape.center(Cell { column: 0, row: 0 })
  Point {
    x: (centers.map(center => center.x).min() else first.x) - first.x,
    y: (centers.map(center => center.y).min() else first.y) - first.y,
  }
}

// A grid is a rectangle if its cells fill a block of columns and rows. The size is then its extent
// without its margin.
pub type Footprint = rectangle(size: Point) | irregular

internal fn Grid.footprint(self) -> Footprint {
  cells = @cells.keys()
  (columns, rows) = (cells.map(cell => cell.column), cells.map(cell => cell.row))
  if span_of(columns) is some(width)
      and span_of(rows) is some(height)
      and cells.size == width * height {
    :rectangle(@extent().seen_from(@margin()))
  } else {
    :irregular
  }
}

fn span_of(coordinates: [Coordinate]) -> Int? {
  (try coordinates.max()) - (try coordinates.min()) + 1
}
