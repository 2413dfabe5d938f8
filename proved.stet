// Laws about whole histories of changes. This file is here for its proofs, and can't be imported by
// the package's users.
import ./refill { Table, WrittenCell }

pub type Area = cell(Int, Int) | row(Int) | column(Int) | whole
pub data Change { area: Area, value: Int, then_compact: Bool }

spec fn Area.covers(self, row: Int, column: Int) -> Bool {
  match self {
    :cell(r, c) => r == row and c == column
    :row(r) => r == row
    :column(c) => c == column
    :whole => true
  }
}

spec fn Area.is_inside(self, rows: Int, columns: Int) -> Bool {
  match self {
    :cell(row, column) => 0 <= row < rows and 0 <= column < columns
    :row(row) => 0 <= row < rows
    :column(column) => 0 <= column < columns
    :whole => true
  }
}

// `written_by` is the position in the history of the cell's first write since a fill covered it.
spec data PlainCell { value: Int, written_by: Int? }

// One cell of a plain table, where each change overwrites every cell that it covers.
spec fn plain_cell(initial: Int, changes: [Change], row: Int, column: Int) -> PlainCell {
  claim if result.written_by is some(position) { position < changes.size }

  last = changes.last() else return PlainCell { value: initial, written_by: none }
  position = changes.size - 1
  plain_cell(initial, changes[..position], row, column).after(last, position, row, column)
}

spec fn PlainCell.after(self, change: Change, position: Int, row: Int, column: Int) -> PlainCell {
  if not change.area.covers(row, column) { return self }
  if change.area is not :cell(_, _) { return PlainCell { value: change.value, written_by: none } }
  PlainCell { value: change.value, written_by: some(@written_by else position) }
}

spec fn PlainCell.is_written(self) -> Bool { @written_by is not none }

spec fn PlainCell.is_listed_before(self, other: PlainCell) -> Bool {
  @written_by is some(first) and other.written_by is some(second) and first < second
}

spec fn has_plain_cells(grid: Table<Int>, initial: Int, changes: [Change]) -> Bool {
  every row in 0..grid.rows() {
    every column in 0..grid.columns() {
      plain = plain_cell(initial, changes, row, column)
      grid.at(row, column) == plain.value and grid.holds_write(row, column) == plain.is_written()
    }
  }
}

// `written` has any two written cells in the order in which a plain table got them.
spec fn has_plain_order(grid: Table<Int>, initial: Int, changes: [Change]) -> Bool {
  every row in 0..grid.rows() {
    every column in 0..grid.columns() {
      every r in 0..grid.rows() {
        every c in 0..grid.columns() {
          plain = plain_cell(initial, changes, row, column)
          other = plain_cell(initial, changes, r, c)
          if plain.is_written() and other.is_written() and (row, column) != (r, c) {
            plain.written_by != other.written_by
              and plain.is_listed_before(other)
                == (grid.list_rank(row, column) < grid.list_rank(r, c))
          }
        }
      }
    }
  }
}

// A change that's outside the table panics, so the laws are about histories that have none.
fn apply(edit grid: Table<Int>, change: Change) {
  claim grid.has_size_of(old grid) and grid.keeps_order_of(old grid)
  claim every row in 0..grid.rows() {
    every column in 0..grid.columns() {
      if change.area.covers(row, column) {
        grid.at(row, column) == change.value
          and grid.holds_write(row, column) == (change.area is :cell(_, _))
      } else {
        grid.agrees_at(row, column, old grid)
      }
    }
  }

  match change.area {
    :cell(row, column) => grid.set(row, column, change.value)
    :row(row) => grid.fill_row(row, change.value)
    :column(column) => grid.fill_column(column, change.value)
    :whole => grid.fill(change.value)
  }

  if change.then_compact { grid.compact() }
}

// After any history, every read matches a plain table's.
pub fn replay(rows: Size, columns: Size, initial: Int, changes: [Change]) -> Table<Int> {
  claim if succeeds {
    result.rows() == rows
      and result.columns() == columns
      and has_plain_cells(result, initial, changes)
      and has_plain_order(result, initial, changes)
  }

  var grid = Table.new(rows, columns, initial)
  for done, change in changes {
    invariant has_plain_cells(grid, initial, changes[..done])
    invariant has_plain_order(grid, initial, changes[..done])

    prove every r in 0..rows {
      every c in 0..columns {
        plain_cell(initial, changes[..done + 1], r, c)
          == plain_cell(initial, changes[..done], r, c).after(change, done, r, c)
      }
    }

    apply(edit grid, change)
  }

  grid
}

// Whatever a cell held in the past, a value that's gone from it stays gone until it's put there
// again.
pub fn never_reappears(edit grid: Table<Int>, row: Int, column: Int, gone: Int, changes: [Change]) {
  require grid.has_cell(row, column) and grid.at(row, column) != gone
  proved require every change in changes {
    not (change.area.covers(row, column) and change.value == gone)
  }

  claim grid.has_cell(row, column) and grid.at(row, column) != gone

  for change in changes { apply(edit grid, change) }
}

// After any history, the list has each write that a plain table still holds, once and in order, and
// nothing else.
pub fn list_after(rows: Size, columns: Size, changes: [Change]) -> List<WrittenCell<Int>> {
  claim if succeeds {
    every cell in result {
      plain = plain_cell(0, changes, cell.row, cell.column)
      0 <= cell.row < rows
        and 0 <= cell.column < columns
        and plain.is_written()
        and plain.value == cell.value
    }
  }

  claim if succeeds {
    every r in 0..rows {
      every c in 0..columns {
        result.count(cell => cell.row == r and cell.column == c)
          == Int(plain_cell(0, changes, r, c).is_written())
      }
    }
  }

  claim if succeeds {
    every later in 0..result.size {
      every earlier in 0..later {
        plain_cell(0, changes, result[earlier].row, result[earlier].column)
          .is_listed_before(plain_cell(0, changes, result[later].row, result[later].column))
      }
    }
  }

  replay(rows, columns, 0, changes).written()
}

// The stamps never run out: any table takes any number of changes that are inside it.
pub fn never_runs_out(edit grid: Table<Int>, changes: [Change]) {
  proved require every change in changes { change.area.is_inside(grid.rows(), grid.columns()) }
  claim never panics
  claim terminates

  for change in changes { apply(edit grid, change) }
}
