// Lets a test write out a list of cells briefly.
import refill { WrittenCell }

pub fn triples(cells: [WrittenCell<Int>]) -> List<(Int, Int, Int)> {
  cells.map(cell => (cell.row, cell.column, cell.value))
}
