// Laws about whole histories of changes. This file is here for its proofs, and can't be imported by
// the package's users.
import ./history { History, one_more }
import ./refill { MarkError, Table, WrittenCell }

// A change to an `erased` cell ignores its value.
pub type Area = cell(Int, Int) | erased(Int, Int) | row(Int) | column(Int) | whole
pub data Change { area: Area, value: Int, then_compact: Bool }

spec fn Area.covers(self, row: Int, column: Int) -> Bool {
  match self {
    :cell(r, c) | :erased(r, c) => r == row and c == column
    :row(r) => r == row
    :column(c) => c == column
    :whole => true
  }
}

spec fn Area.is_inside(self, rows: Int, columns: Int) -> Bool {
  match self {
    :cell(row, column) | :erased(row, column) => 0 <= row < rows and 0 <= column < columns
    :row(row) => 0 <= row < rows
    :column(column) => 0 <= column < columns
    :whole => true
  }
}

spec fn Area.slot_in(self, grid: Table<Int>) -> Int {
  match self {
    :cell(row, column) | :erased(row, column) => grid.slot_of(row, column)
    :row(row) => grid.area_slot(1 + row)
    :column(column) => grid.area_slot(1 + grid.rows() + column)
    :whole => grid.area_slot(0)
  }
}

spec fn Change.recorded_value(self) -> Int? {
  if @area is :erased(_, _) { none } else { some(@value) }
}

// `ground` is the value of the cell's last fill. `written_by` is the position in the history of its
// first write since it was filled or erased.
spec data PlainCell { value: Int, ground: Int, written_by: Int? }

// One cell of a plain table, where each change overwrites every cell that it covers.
spec fn plain_cell(initial: Int, changes: [Change], row: Int, column: Int) -> PlainCell {
  claim if result.written_by is some(position) { position < changes.size }

  last = changes.last() else return PlainCell { value: initial, ground: initial, written_by: none }
  position = changes.size - 1
  plain_cell(initial, changes[..position], row, column).after(last, position, row, column)
}

spec fn PlainCell.after(self, change: Change, position: Int, row: Int, column: Int) -> PlainCell {
  if not change.area.covers(row, column) { return self }
  match change.area {
    :cell(_, _) => PlainCell {
      ..self,
      value: change.value,
      written_by: some(@written_by else position),
    }
    :erased(_, _) => PlainCell { ..self, value: @ground, written_by: none }
    else => PlainCell { value: change.value, ground: change.value, written_by: none }
  }
}

spec fn PlainCell.is_written(self) -> Bool { @written_by is not none }

spec fn PlainCell.is_listed_before(self, other: PlainCell) -> Bool {
  @written_by is some(first) and other.written_by is some(second) and first < second
}

spec fn has_plain_cells(grid: Table<Int>, initial: Int, changes: [Change]) -> Bool {
  every row in 0..grid.rows() {
    every column in 0..grid.columns() {
      plain = plain_cell(initial, changes, row, column)
      grid.at(row, column) == plain.value
        and grid.holds_write(row, column) == plain.is_written()
        and grid.ground(row, column) == plain.ground
    }
  }
}

// `written` has any two written cells in the order in which a plain table got them.
spec fn has_plain_order(grid: Table<Int>, initial: Int, changes: [Change]) -> Bool {
  every row in 0..grid.rows() {
    every column in 0..grid.columns() {
      every r in 0..grid.rows() {
        every c in 0..grid.columns() {
          plain = plain_cell(initial, changes, row, column)
          other = plain_cell(initial, changes, r, c)
          if plain.is_written() and other.is_written() and (row, column) != (r, c) {
            plain.written_by != other.written_by
              and plain.is_listed_before(other)
                == (grid.list_rank(row, column) < grid.list_rank(r, c))
          }
        }
      }
    }
  }
}

// A change that's outside the table panics, so the laws are about histories that have none.
fn apply(edit grid: Table<Int>, change: Change) {
  claim grid.has_size_of(old grid) and grid.keeps_order_of(old grid)
  claim change.area.is_inside(grid.rows(), grid.columns())
  claim grid.records(old grid, change.area.slot_in(old grid), change.recorded_value())
  claim every row in 0..grid.rows() {
    every column in 0..grid.columns() {
      if not change.area.covers(row, column) {
        grid.agrees_at(row, column, old grid)
      } else if change.area is :cell(_, _) {
        grid.at(row, column) == change.value
          and grid.holds_write(row, column)
          and grid.keeps_ground_at(row, column, old grid)
      } else if change.area is :erased(_, _) {
        grid.shows_ground_at(row, column) and grid.keeps_ground_at(row, column, old grid)
      } else {
        grid.is_filled_at(row, column, change.value)
      }
    }
  }

  match change.area {
    :cell(row, column) => grid.set(row, column, change.value)
    :erased(row, column) => grid.erase(row, column)
    :row(row) => grid.fill_row(row, change.value)
    :column(column) => grid.fill_column(column, change.value)
    :whole => grid.fill(change.value)
  }

  if change.then_compact { grid.compact() }
}

// After any history, every read matches a plain table's.
pub fn replay(rows: Size, columns: Size, initial: Int, changes: [Change]) -> Table<Int> {
  claim if succeeds {
    result.rows() == rows
      and result.columns() == columns
      and has_plain_cells(result, initial, changes)
      and has_plain_order(result, initial, changes)
  }

  var grid = Table.new(rows, columns, initial)
  for done, change in changes {
    invariant has_plain_cells(grid, initial, changes[..done])
    invariant has_plain_order(grid, initial, changes[..done])

    prove every r in 0..rows {
      every c in 0..columns {
        plain_cell(initial, changes[..done + 1], r, c)
          == plain_cell(initial, changes[..done], r, c).after(change, done, r, c)
      }
    }

    apply(edit grid, change)
  }

  grid
}

// Whatever a cell held in the past, a value that's gone from it stays gone until it's put there
// again. An erase can only put back the value of the cell's last fill.
pub fn never_reappears(edit grid: Table<Int>, row: Int, column: Int, gone: Int, changes: [Change]) {
  require grid.has_cell(row, column) and grid.at(row, column) != gone
  proved require every change in changes {
    brought = if change.area is :erased(_, _) {
      grid.ground(row, column)
    } else {
      some(change.value)
    }

    not (change.area.covers(row, column) and brought == gone)
  }

  claim grid.has_cell(row, column) and grid.at(row, column) != gone

  for change in changes {
    invariant grid.has_cell(row, column) and grid.at(row, column) != gone
    invariant if grid.ground(row, column) == gone { grid.keeps_ground_at(row, column, old grid) }

    apply(edit grid, change)
  }
}

// However many times a cell is written, an erase leaves no trace of them. Until it's written again,
// it stays off the list, and reads as its last fill.
pub fn leaves_no_trace(
  edit grid: Table<Int>,
  row: Int,
  column: Int,
  values: [Int],
  changes: [Change],
) {
  require grid.has_cell(row, column)
  proved require every change in changes { change.area != :cell(row, column) }
  claim grid.has_cell(row, column) and grid.shows_ground_at(row, column)
  claim if every change in changes { not change.area.covers(row, column) } {
    grid.keeps_ground_at(row, column, old grid)
  }

  for value in values {
    invariant grid.has_cell(row, column) and grid.keeps_ground_at(row, column, old grid)

    grid.set(row, column, value)
  }

  grid.erase(row, column)
  for done, change in changes {
    invariant if every earlier in changes[..done] { not earlier.area.covers(row, column) } {
      grid.keeps_ground_at(row, column, old grid)
    }

    apply(edit grid, change)
  }
}

// The list has each write that a plain table still holds, once and in order, and nothing else.
spec fn is_plain_list(
  cells: [WrittenCell<Int>],
  rows: Int,
  columns: Int,
  changes: [Change],
) -> Bool {
  (every cell in cells {
    plain = plain_cell(0, changes, cell.row, cell.column)
    0 <= cell.row < rows
      and 0 <= cell.column < columns
      and plain.is_written()
      and plain.value == cell.value
  })
    and (every r in 0..rows {
      every c in 0..columns {
        cells.count(cell => cell.row == r and cell.column == c)
          == Int(plain_cell(0, changes, r, c).is_written())
      }
    })
    and every later in 0..cells.size {
      every earlier in 0..later {
        plain_cell(0, changes, cells[earlier].row, cells[earlier].column)
          .is_listed_before(plain_cell(0, changes, cells[later].row, cells[later].column))
      }
    }
}

// After any history, the list is a plain table's.
pub fn list_after(rows: Size, columns: Size, changes: [Change]) -> List<WrittenCell<Int>> {
  claim if succeeds { is_plain_list(result, rows, columns, changes) }

  replay(rows, columns, 0, changes).written()
}

// The stamps never run out: any table takes any number of changes that are inside it.
pub fn never_runs_out(edit grid: Table<Int>, changes: [Change]) {
  proved require every change in changes { change.area.is_inside(grid.rows(), grid.columns()) }
  claim never panics
  claim terminates

  for change in changes { apply(edit grid, change) }
}

pub type Step = change(Change) | mark | undo | keep

// Whatever is done after a mark, undoing it puts back exactly what the table showed, unless it has
// expired. It can't have if there was room for every step. Steps that would close it are left out.
pub fn try_out(edit grid: Table<Int>, steps: [Step]) fails MarkError {
  claim if succeeds { grid.looks_like(old grid) } else { fails :expired }
  claim if steps.size <= grid.room() { succeeds }

  depth = grid.open_marks()
  grid.mark()
  for done, step in steps {
    invariant has_mark_of(grid, depth, old grid)
    invariant if steps.size <= grid.room() {
      grid.changes_since(depth) <= done and not grid.is_expired(depth)
    }

    match step {
      :change(change) => apply(edit grid, change)
      :mark => grid.mark()
      :undo => if grid.open_marks() > depth + 1 {
        grid.undo() catch _ {}
      }
      :keep => if grid.open_marks() > depth + 1 { grid.keep() }
    }
  }

  while grid.open_marks() > depth + 1 {
    invariant has_mark_of(grid, depth, old grid)
    invariant if steps.size <= grid.room() { not grid.is_expired(depth) }

    grid.keep()
  }

  grid.undo()
}

// Whether the mark at this depth is open, and was set when the table was `before`.
spec fn has_mark_of(grid: Table<Int>, depth: Int, before: Table<Int>) -> Bool {
  0 <= depth < grid.open_marks()
    and grid.room() == before.room()
    and identical(grid.history_at(depth), before.history())
}

// On any table, the list since a mark is the one that a new plain table would give. It fails just
// when there are more changes than the room.
pub fn list_since_mark(edit grid: Table<Int>, changes: [Change]) -> List<WrittenCell<Int>>
    fails MarkError {
  claim fails == (changes.size > grid.room())
  claim if succeeds { is_plain_list(result, grid.rows(), grid.columns(), changes) }

  depth = grid.open_marks()
  grid.mark()
  for done, change in changes {
    invariant grid.open_marks() == depth + 1 and grid.changes_since(depth) == done
    invariant grid.is_expired(depth) == (done > grid.room())
    invariant has_plain_writes(grid.history_since(depth), changes[..done])

    spec since = grid.history_since(depth)
    spec next = history.Change<Int> {
      slot: change.area.slot_in(grid),
      value: change.recorded_value(),
    }

    apply(edit grid, change)
    prove identical(grid.history_since(depth), since.then([next]))
    proof one_more(since, next)
  }

  grid.written_since_mark()
}

spec fn has_plain_writes(since: History<Int>, changes: [Change]) -> Bool {
  every row in 0..since.shape.rows {
    every column in 0..since.shape.columns {
      plain = plain_cell(0, changes, row, column)
      slot = since.shape.slot_of(row, column)
      since.shows_write(slot) == plain.is_written()
        and if plain.written_by is some(position) {
          since.list_rank(slot) == position and since.shown(slot) == plain.value
        }
    }
  }
}
