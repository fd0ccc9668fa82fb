// For tests: short ways to write cells, and to read them back.
import vectors { vec2 }
import /src/bounds { Place }
import /src/shapes { Cell }

pub fn cell_at(column: Int, row: Int) -> Cell { Cell { column, row } }
pub fn in_top_row(columns: [Int]) -> List<Cell> { columns.map(column => cell_at(column, 0)) }
pub fn columns_of(cells: [Cell]) -> List<Int> { cells.map(cell => Int(cell.column)) }

// The centers of a full square of cells, row by row, with the first at the origin.
pub fn lattice(side: Size) -> List<Place> {
  List.filled_by(side * side, i => vec2(F64(i % side), F64(i / side)).scale(1000.0))
}
