// Laws about whole histories of changes. This file is here for its proofs, and can't be imported by
// the package's users.
import ./refill { Table, WrittenCell }

pub type Area = cell(Int, Int) | row(Int) | column(Int) | whole
pub data Change { area: Area, value: Int, then_compact: Bool }

spec fn Area.covers(self, row: Int, column: Int) -> Bool {
  match self {
    :cell(r, c) => r == row and c == column
    :row(r) => r == row
    :column(c) => c == column
    :whole => true
  }
}

spec data PlainCell { value: Int, is_written: Bool }

// One cell of a plain table, where each change overwrites every cell that it covers.
spec fn plain_cell(initial: Int, changes: [Change], row: Int, column: Int) -> PlainCell {
  last = changes.last() else return PlainCell { value: initial, is_written: false }
  if last.area.covers(row, column) {
    PlainCell { value: last.value, is_written: last.area is :cell(_, _) }
  } else {
    plain_cell(initial, changes[..changes.size - 1], row, column)
  }
}

spec fn shown_cell(grid: Table<Int>, row: Int, column: Int) -> PlainCell {
  require grid.has_cell(row, column)

  PlainCell { value: grid.at(row, column), is_written: grid.is_written(row, column) }
}

// A change that's outside the table panics, so the laws are about histories that have none.
fn apply(edit grid: Table<Int>, change: Change) {
  match change.area {
    :cell(row, column) => grid.set(row, column, change.value)
    :row(row) => grid.fill_row(row, change.value)
    :column(column) => grid.fill_column(column, change.value)
    :whole => grid.fill(change.value)
  }

  if change.then_compact { grid.compact() }
}

// After any history, every read matches a plain table's.
pub fn replay(rows: Size, columns: Size, initial: Int, changes: [Change]) -> Table<Int> {
  tested claim if succeeds {
    result.rows() == rows and result.columns() == columns and every r in 0..rows {
      every c in 0..columns {
        shown_cell(result, r, c) == plain_cell(initial, changes, r, c)
      }
    }
  }

  var grid = Table.new(rows, columns, initial)
  for change in changes { apply(edit grid, change) }

  grid
}

// Whatever a cell held in the past, a value that's gone from it stays gone until it's put there
// again.
pub fn never_reappears(edit grid: Table<Int>, row: Int, column: Int, gone: Int, changes: [Change]) {
  require grid.has_cell(row, column) and grid.at(row, column) != gone
  proved require every change in changes {
    not (change.area.covers(row, column) and change.value == gone)
  }

  tested claim grid.has_cell(row, column) and grid.at(row, column) != gone

  for change in changes { apply(edit grid, change) }
}

// After any history, all that's listed is a write that a plain table still holds.
pub fn list_after(rows: Size, columns: Size, changes: [Change]) -> List<WrittenCell<Int>> {
  tested claim if succeeds {
    every cell in result {
      plain_cell(0, changes, cell.row, cell.column)
        == PlainCell { value: cell.value, is_written: true }
    }
  }

  replay(rows, columns, 0, changes).written()
}
