// Laws about whole histories of changes. This file is here for its proofs, and can't be imported by
// the package's users.
import ./history { Change, History, one_more }
import ./refill { MarkError, Table, WrittenCell }

// A call that changes a table, with its arguments.
pub type Call =
  | set(Int, Int, Int)
  | erase(Int, Int)
  | fill_row(Int, Int)
  | fill_column(Int, Int)
  | fill(Int)

pub data Action { call: Call, then_compact: Bool }

spec fn Call.covers(self, row: Int, column: Int) -> Bool {
  match self {
    :set(r, c, _) | :erase(r, c) => r == row and c == column
    :fill_row(r, _) => r == row
    :fill_column(c, _) => c == column
    :fill(_) => true
  }
}

spec fn Call.writes(self, row: Int, column: Int) -> Bool {
  self is :set(_, _, _) and @covers(row, column)
}

spec fn Call.is_inside(self, rows: Int, columns: Int) -> Bool {
  match self {
    :set(row, column, _) | :erase(row, column) => 0 <= row < rows and 0 <= column < columns
    :fill_row(row, _) => 0 <= row < rows
    :fill_column(column, _) => 0 <= column < columns
    :fill(_) => true
  }
}

spec fn Call.slot_in(self, grid: Table<Int>) -> Int {
  match self {
    :set(row, column, _) | :erase(row, column) => grid.slot_of(row, column)
    :fill_row(row, _) => grid.area_slot(1 + row)
    :fill_column(column, _) => grid.area_slot(1 + grid.rows() + column)
    :fill(_) => grid.area_slot(0)
  }
}

spec fn Call.value(self) -> Int? {
  match self {
    :set(_, _, value) | :fill_row(_, value) | :fill_column(_, value) | :fill(value) => some(value)
    :erase(_, _) => none
  }
}

// `ground` is the value of the cell's last fill. `written_by` is the position in the history of its
// first write since it was filled or erased.
spec data PlainCell { value: Int, ground: Int, written_by: Int? }

// One cell of a plain table, where each change overwrites every cell that it covers.
spec fn plain_cell(initial: Int, actions: [Action], row: Int, column: Int) -> PlainCell {
  claim if result.written_by is some(position) { position < actions.size }

  last = actions.last() else return PlainCell { value: initial, ground: initial, written_by: none }
  position = actions.size - 1
  plain_cell(initial, actions[..position], row, column).after(last.call, position, row, column)
}

spec fn PlainCell.after(self, call: Call, position: Int, row: Int, column: Int) -> PlainCell {
  if not call.covers(row, column) { return self }
  match call {
    :set(_, _, value) => PlainCell { ..self, value, written_by: some(@written_by else position) }
    :erase(_, _) => PlainCell { ..self, value: @ground, written_by: none }
    :fill_row(_, value) | :fill_column(_, value) | :fill(value) => {
      PlainCell { value, ground: value, written_by: none }
    }
  }
}

spec fn PlainCell.is_written(self) -> Bool { @written_by is not none }

spec fn PlainCell.is_listed_before(self, other: PlainCell) -> Bool {
  @written_by is some(first) and other.written_by is some(second) and first < second
}

spec fn has_plain_cells(grid: Table<Int>, initial: Int, actions: [Action]) -> Bool {
  every row in 0..grid.rows() {
    every column in 0..grid.columns() {
      plain = plain_cell(initial, actions, row, column)
      grid.at(row, column) == plain.value
        and grid.holds_write(row, column) == plain.is_written()
        and grid.ground(row, column) == plain.ground
    }
  }
}

// `written` has any two written cells in the order in which a plain table got them.
spec fn has_plain_order(grid: Table<Int>, initial: Int, actions: [Action]) -> Bool {
  every row in 0..grid.rows() {
    every column in 0..grid.columns() {
      every r in 0..grid.rows() {
        every c in 0..grid.columns() {
          plain = plain_cell(initial, actions, row, column)
          other = plain_cell(initial, actions, r, c)
          if plain.is_written() and other.is_written() and (row, column) != (r, c) {
            plain.written_by != other.written_by
              and plain.is_listed_before(other)
                == (grid.list_rank(row, column) < grid.list_rank(r, c))
          }
        }
      }
    }
  }
}

// A change that's outside the table panics, so the laws are about histories that have none.
fn apply(edit grid: Table<Int>, action: Action) {
  claim grid.has_size_of(old grid) and grid.keeps_order_of(old grid)
  claim action.call.is_inside(grid.rows(), grid.columns())
  claim grid.records(old grid, action.call.slot_in(old grid), action.call.value())
  claim every row in 0..grid.rows() {
    every column in 0..grid.columns() {
      if not action.call.covers(row, column) {
        grid.agrees_at(row, column, old grid)
      } else {
        match action.call {
          :set(_, _, value) => grid.at(row, column) == value
            and grid.holds_write(row, column)
            and grid.keeps_ground_at(row, column, old grid)
          :erase(_, _) =>
            grid.shows_ground_at(row, column) and grid.keeps_ground_at(row, column, old grid)
          :fill_row(_, value) | :fill_column(_, value) | :fill(value) => {
            grid.is_filled_at(row, column, value)
          }
        }
      }
    }
  }

  match action.call {
    :set(row, column, value) => grid.set(row, column, value)
    :erase(row, column) => grid.erase(row, column)
    :fill_row(row, value) => grid.fill_row(row, value)
    :fill_column(column, value) => grid.fill_column(column, value)
    :fill(value) => grid.fill(value)
  }

  if action.then_compact { grid.compact() }
}

// After any history, every read matches a plain table's.
pub fn replay(rows: Size, columns: Size, initial: Int, actions: [Action]) -> Table<Int> {
  claim if succeeds {
    result.rows() == rows
      and result.columns() == columns
      and has_plain_cells(result, initial, actions)
      and has_plain_order(result, initial, actions)
  }

  var grid = Table.new(rows, columns, initial)
  for done, action in actions {
    invariant has_plain_cells(grid, initial, actions[..done])
    invariant has_plain_order(grid, initial, actions[..done])

    prove every r in 0..rows {
      every c in 0..columns {
        plain_cell(initial, actions[..done + 1], r, c)
          == plain_cell(initial, actions[..done], r, c).after(action.call, done, r, c)
      }
    }

    apply(edit grid, action)
  }

  grid
}

// Whatever a cell held in the past, a value that's gone from it stays gone until it's put there
// again. An erase can only put back the value of the cell's last fill.
pub fn never_reappears(edit grid: Table<Int>, row: Int, column: Int, gone: Int, actions: [Action]) {
  require grid.has_cell(row, column) and grid.at(row, column) != gone
  proved require every action in actions {
    brought = if action.call is :erase(_, _) {
      grid.ground(row, column)
    } else {
      action.call.value()
    }

    not (action.call.covers(row, column) and brought == gone)
  }

  claim grid.has_cell(row, column) and grid.at(row, column) != gone

  for action in actions {
    invariant grid.has_cell(row, column) and grid.at(row, column) != gone
    invariant if grid.ground(row, column) == gone { grid.keeps_ground_at(row, column, old grid) }

    apply(edit grid, action)
  }
}

// However many times a cell is written, an erase leaves no trace of them. Until it's written again,
// it stays off the list, and reads as its last fill.
pub fn leaves_no_trace(
  edit grid: Table<Int>,
  row: Int,
  column: Int,
  values: [Int],
  actions: [Action],
) {
  require grid.has_cell(row, column)
  proved require every action in actions { not action.call.writes(row, column) }
  claim grid.has_cell(row, column) and grid.shows_ground_at(row, column)
  claim if every action in actions { not action.call.covers(row, column) } {
    grid.keeps_ground_at(row, column, old grid)
  }

  for value in values {
    invariant grid.has_cell(row, column) and grid.keeps_ground_at(row, column, old grid)

    grid.set(row, column, value)
  }

  grid.erase(row, column)
  for done, action in actions {
    invariant if every earlier in actions[..done] { not earlier.call.covers(row, column) } {
      grid.keeps_ground_at(row, column, old grid)
    }

    apply(edit grid, action)
  }
}

// The list has each write that a plain table still holds, once and in order, and nothing else.
spec fn is_plain_list(
  cells: [WrittenCell<Int>],
  rows: Int,
  columns: Int,
  actions: [Action],
) -> Bool {
  (every cell in cells {
    plain = plain_cell(0, actions, cell.row, cell.column)
    0 <= cell.row < rows
      and 0 <= cell.column < columns
      and plain.is_written()
      and plain.value == cell.value
  })
    and (every r in 0..rows {
      every c in 0..columns {
        cells.count(cell => cell.row == r and cell.column == c)
          == Int(plain_cell(0, actions, r, c).is_written())
      }
    })
    and every later in 0..cells.size {
      every earlier in 0..later {
        plain_cell(0, actions, cells[earlier].row, cells[earlier].column)
          .is_listed_before(plain_cell(0, actions, cells[later].row, cells[later].column))
      }
    }
}

// After any history, the list is a plain table's.
pub fn list_after(rows: Size, columns: Size, actions: [Action]) -> List<WrittenCell<Int>> {
  claim if succeeds { is_plain_list(result, rows, columns, actions) }

  replay(rows, columns, 0, actions).written()
}

// The stamps never run out: any table takes any number of changes that are inside it.
pub fn never_runs_out(edit grid: Table<Int>, actions: [Action]) {
  proved require every action in actions { action.call.is_inside(grid.rows(), grid.columns()) }
  claim never panics
  claim terminates

  for action in actions { apply(edit grid, action) }
}

pub type Step = act(Action) | mark | undo | keep

// Whatever is done after a mark, undoing it puts back exactly what the table showed, unless it has
// expired. It can't have if there was room for every step. Steps that would close it are left out.
pub fn try_out(edit grid: Table<Int>, steps: [Step]) fails MarkError {
  claim if succeeds { grid.looks_like(old grid) } else { fails :expired }
  claim if steps.size <= grid.room() { succeeds }

  depth = grid.open_marks()
  grid.mark()
  for done, step in steps {
    invariant has_mark_of(grid, depth, old grid)
    invariant if steps.size <= grid.room() {
      grid.changes_since(depth) <= done and not grid.is_expired(depth)
    }

    match step {
      :act(action) => apply(edit grid, action)
      :mark => grid.mark()
      :undo => if grid.open_marks() > depth + 1 {
        grid.undo() catch _ {}
      }
      :keep => if grid.open_marks() > depth + 1 { grid.keep() }
    }
  }

  while grid.open_marks() > depth + 1 {
    invariant has_mark_of(grid, depth, old grid)
    invariant if steps.size <= grid.room() { not grid.is_expired(depth) }

    grid.keep()
  }

  grid.undo()
}

// Whether the mark at this depth is open, and was set when the table was `before`.
spec fn has_mark_of(grid: Table<Int>, depth: Int, before: Table<Int>) -> Bool {
  0 <= depth < grid.open_marks()
    and grid.room() == before.room()
    and identical(grid.history_at(depth), before.history())
}

// On any table, the list since a mark is the one that a new plain table would give. It fails just
// when there are more changes than the room.
pub fn list_since_mark(edit grid: Table<Int>, actions: [Action]) -> List<WrittenCell<Int>>
    fails MarkError {
  claim fails == (actions.size > grid.room())
  claim if succeeds { is_plain_list(result, grid.rows(), grid.columns(), actions) }

  depth = grid.open_marks()
  grid.mark()
  for done, action in actions {
    invariant grid.open_marks() == depth + 1 and grid.changes_since(depth) == done
    invariant grid.is_expired(depth) == (done > grid.room())
    invariant has_plain_writes(grid.history_since(depth), actions[..done])

    spec since = grid.history_since(depth)
    spec next = Change<Int> { slot: action.call.slot_in(grid), value: action.call.value() }

    apply(edit grid, action)
    prove identical(grid.history_since(depth), since.then([next]))
    proof one_more(since, next)
  }

  grid.written_since_mark()
}

spec fn has_plain_writes(since: History<Int>, actions: [Action]) -> Bool {
  every row in 0..since.shape.rows {
    every column in 0..since.shape.columns {
      plain = plain_cell(0, actions, row, column)
      slot = since.shape.slot_of(row, column)
      since.shows_write(slot) == plain.is_written()
        and if plain.written_by is some(position) {
          since.list_rank(slot) == position and since.shown(slot) == plain.value
        }
    }
  }
}
