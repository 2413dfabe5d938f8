// A scratch table whose rows, columns or entire contents can be refilled in constant time.
//
// Rows and columns count from 0. Naming one that the table doesn't have is the caller's mistake,
// and panics as a List's index does, except in `get`.

pub module

part claim_terms, refill_spec

// Each call says `claim never panics` for itself, and an importer can have `must not panic`. That
// line here would make every importer prove the package, and may stop those that don't have it.

import ./history { Change, History, one_more }
import ./journal { takes_turns }
import ./pending { Pending, max_room }
import ./shape { Shape, max_slots, whole_area }
import ./timeline { Timeline }

pub type Table<T: Owned> { timeline: Timeline<T> }
  claim @timeline.is_sound() and @timeline.has_true_marks()

// A cell that `written` lists: its `row`, `column` and `value`.
pub type WrittenCell<T: Owned> = journal.WrittenCell<T>

// The table would need more stamps than fit in 32 bits, or else its room is a billion or more.
pub data TooLarge { rows: Size, columns: Size }

TooLarge is Shown {
  fn text(self) -> Text {
    reason = if Shape.of(@rows, @columns) is none {
      "its cells, rows and columns must add up to less than {max_slots.with_commas()}"
    } else {
      "its room must be less than {max_room.with_commas()}"
    }

    "a table of {@rows} by {@columns} is too large: {reason}"
  }
}

// Why a table can't go back to its newest mark.
pub type MarkError = no_mark | expired

MarkError is Shown {
  fn text(self) -> Text {
    match self {
      :no_mark => "no mark is open"
      :expired => "the mark expired: there were more changes since it than the table's room"
    }
  }
}

// Makes a table with `initial` in every cell, and room to undo that many changes. It sets aside
// all the memory that they will ever need, so it takes time in proportion to those sizes.
pub fn Table.new<T: Owned + Copy>(rows: Size, columns: Size, initial: T, room: Size = 0) -> Table<T>
    fails TooLarge {
  claim never panics
  claim fails == (rows * columns + rows + columns >= 3_200_000_000 or room >= 1_000_000_000)
  claim if succeeds { result.rows() == rows and result.columns() == columns }
  claim if succeeds { result.is_filled_with(initial) }
  claim if succeeds { result.room() == room and result.open_marks() == 0 }

  if room >= max_room { fail TooLarge { rows, columns } }
  shape = Shape.of(rows, columns) else fail TooLarge { rows, columns }
  proof one_more(
    History<T> { shape, changes: [] },
    Change { slot: shape.cell_slots + whole_area, value: initial },
  )
  Table { timeline: Timeline.new(shape, initial, room) }
}

inline fn Table.shape(self) -> read Shape { @timeline.journal.shape }

pub fn Table.rows(self) -> Size { @shape().rows }

pub fn Table.columns(self) -> Size { @shape().columns }

pub fn Table.has_cell(self, row: Int, column: Int) -> Bool { @shape().has_cell(row, column) }

// Returns the cell's last write if it `is_written`, and otherwise the last fill that covered it.
pub inline fn Table.at(self, row: Int, column: Int) -> read T {
  require @has_cell(row, column)
  claim never panics
  claim terminates
  claim identical(some(result), @history().shown(@slot_of(row, column)))

  if @takes_slow_path() { return @timeline.value_at(row, column) }
  @timeline.settled_value_at(row, column)
}

// Like `at`, but returns none for a cell that's outside the table.
pub inline fn Table.get(self, row: Int, column: Int) -> read T? {
  claim never panics
  claim terminates
  claim (result is not none) == (0 <= row < @rows() and 0 <= column < @columns())
  claim if result is some(value) { identical(value, @at(row, column)) }

  if @has_cell(row, column) { @at(row, column) } else { none }
}

// Whether the cell was written by `set`, and hasn't been erased or covered by a fill since.
pub fn Table.is_written(self, row: Int, column: Int) -> Bool {
  require @has_cell(row, column)
  claim never panics
  claim terminates
  claim result == @holds_write(row, column)

  @timeline.is_written(row, column)
}

// Lists each cell that `is_written`, once, in the order in which they came to be written. In steady
// use it takes time for the cells that it lists, and not for what was filled or erased. The list
// holds about twice the memory that they need at most.
pub fn Table.written<T: Owned + Copy>(self) -> List<WrittenCell<T>> {
  claim never panics
  claim terminates
  claim @history().is_listed_by(result)
  claim every cell in result {
    @has_cell(cell.row, cell.column) and identical(cell.value, @at(cell.row, cell.column))
  }

  claim every r in 0..@rows() {
    every c in 0..@columns() {
      result.count(cell => cell.row == r and cell.column == c) == Int(@holds_write(r, c))
    }
  }

  claim every later in 0..result.size {
    every earlier in 0..later {
      @list_rank(result[earlier].row, result[earlier].column)
        < @list_rank(result[later].row, result[later].column)
    }
  }

  @timeline.written_cells()
}

// Writes one cell.
pub inline fn Table.set(edit self, row: Int, column: Int, take value: T) {
  require @has_cell(row, column)
  claim never panics
  claim never allocates
  claim terminates
  claim limits_upkeep((old self).open_marks())
  claim @records(old self, (old self).slot_of(row, column), old value)
  claim @has_size_of(old self)
  claim @keeps_order_of(old self)
  claim every r in 0..@rows() {
    every c in 0..@columns() {
      if r == row and c == column {
        identical(@at(r, c), old value) and @holds_write(r, c) and @keeps_ground_at(r, c, old self)
      } else {
        @agrees_at(r, c, old self)
      }
    }
  }

  proof one_more(@history(), Change { slot: @slot_of(row, column), value })
  if @takes_slow_path() {
    @add_pending(@shape().cell_slot(row, column), value)
  } else {
    @timeline.write(row, column, value)
  }
}

// Takes away a cell's write, if it has one. The cell leaves the list, and reads as the last fill
// that covered it, or as the initial value.
pub fn Table.erase(edit self, row: Int, column: Int) {
  require @has_cell(row, column)
  claim never panics
  claim never allocates
  claim terminates
  claim limits_upkeep((old self).open_marks())
  claim @records(old self, (old self).slot_of(row, column), none)
  claim @has_size_of(old self)
  claim @keeps_order_of(old self)
  claim every r in 0..@rows() {
    every c in 0..@columns() {
      if r == row and c == column and (old self).holds_write(r, c) {
        @shows_ground_at(r, c) and @keeps_ground_at(r, c, old self)
      } else {
        @agrees_at(r, c, old self)
      }
    }
  }

  claim @shows_ground_at(row, column)

  proof one_more(@history(), Change<T> { slot: @slot_of(row, column), value: none })
  if @takes_slow_path() {
    @add_pending(@shape().cell_slot(row, column), none)
  } else {
    @timeline.erase(row, column)
  }
}

// Puts the value in every cell of one row.
pub fn Table.fill_row(edit self, row: Int, take value: T) {
  require 0 <= row < @rows()
  claim never panics
  claim never allocates
  claim terminates
  claim limits_upkeep((old self).open_marks())
  claim @records(old self, (old self).area_slot(1 + row), old value)
  claim @has_size_of(old self)
  claim @keeps_order_of(old self)
  claim every r in 0..@rows() {
    every c in 0..@columns() {
      if r == row { @is_filled_at(r, c, old value) } else { @agrees_at(r, c, old self) }
    }
  }

  @fill_area(@shape().row_area(row), value)
}

// Puts the value in every cell of one column.
pub fn Table.fill_column(edit self, column: Int, take value: T) {
  require 0 <= column < @columns()
  claim never panics
  claim never allocates
  claim terminates
  claim limits_upkeep((old self).open_marks())
  claim @records(old self, (old self).area_slot(1 + (old self).rows() + column), old value)
  claim @has_size_of(old self)
  claim @keeps_order_of(old self)
  claim every r in 0..@rows() {
    every c in 0..@columns() {
      if c == column { @is_filled_at(r, c, old value) } else { @agrees_at(r, c, old self) }
    }
  }

  @fill_area(@shape().column_area(column), value)
}

// Puts the value in every cell of the table.
pub fn Table.fill(edit self, take value: T) {
  claim never panics
  claim never allocates
  claim terminates
  claim limits_upkeep((old self).open_marks())
  claim @records(old self, (old self).area_slot(whole_area), old value)
  claim @has_size_of(old self)
  claim @is_filled_with(old value)

  @fill_area(whole_area, value)
}

inline fn Table.fill_area(edit self, area: Int, take value: T) {
  proved require 0 <= area < @history().shape.area_count()
  spec change = Change<T> { slot: (old self).area_slot(area), value: old value }
  claim never panics
  claim @records(old self, change.slot, change.value)
    and @history().follows((old self).history(), change)

  proof one_more(@history(), change)
  if @takes_slow_path() {
    @add_pending(u32(@shape().cell_slots + area), value)
  } else {
    @timeline.fill(area, value)
  }
}

// This has a branch of its own so that package.counts can say that it's rare, which it can't for an
// inline function's. Without that, a table with no marks is a fifth slower in some loops.
fn Table.takes_slow_path(self) -> Bool {
  if @timeline.uses_pending { return true }
  false
}

// A copy of this in a caller's loop would slow that down, even with no marks. So its helpers in
// settling.stet are `inline`, which makes it too large for the compiler to copy.
fn Table.add_pending(edit self, slot: u32, take value: T?) {
  proved require @timeline.uses_pending and @timeline.can_take(Change { slot, value })
  claim never panics
  claim does_upkeep(2)
  claim @records(old self, slot, old value)

  @timeline.add_pending(slot, value)
}

// Forgets all hidden and erased writes at once, which otherwise happens a few at a time. It changes
// no answer, and is never required. But if row or column fills have just hidden a great many
// writes, it saves the next calls of `written` from stepping over them. It takes time in proportion
// to the number of changes that the table still remembers.
pub fn Table.compact(edit self) {
  claim never panics
  claim terminates
  claim @has_history_of(old self)
    and @keeps_marks_of(old self, (old self).open_marks())
    and @open_marks() == (old self).open_marks()
  claim @has_size_of(old self)
  claim @keeps_order_of(old self)
  claim every r in 0..@rows() {
    every c in 0..@columns() { @agrees_at(r, c, old self) }
  }

  @timeline.compact()
}

// Sets a mark that `undo` can go back to. It expires as soon as there are more writes, erases and
// fills since it than the table's room.
pub inline fn Table.mark(edit self) {
  spec depth = (old self).open_marks()
  claim never panics
  claim terminates
  claim @has_history_of(old self)
    and @open_marks() == depth + 1
    and @keeps_marks_of(old self, depth)
  claim @changes_since(depth) == 0 and not @is_expired(depth) and @looks_like(old self)

  @timeline.mark()
}

// How many marks have been set and not closed, including any that have expired.
pub fn Table.open_marks(self) -> Size { @timeline.marks.open() }

// Closes the newest mark, and takes back every change since it. If the mark has expired, this keeps
// the changes instead, and fails.
pub fn Table.undo(edit self) fails MarkError {
  spec depth = (old self).open_marks() - 1
  claim never panics
  claim terminates
  claim if depth < 0 {
    fails :no_mark and identical(self, old self)
  } else if (old self).is_expired(depth) {
    fails :expired
  } else {
    succeeds
  }

  claim @closes_mark_of(old self)
  claim if succeeds {
    identical(@history(), (old self).history_at(depth))
  } else {
    @has_history_of(old self) and @looks_like(old self)
  }

  claim if depth >= 0 { moves_at_most(min((old self).changes_since(depth), @room())) }

  if @open_marks() == 0 { fail :no_mark }
  if @has_expired() {
    @timeline.keep()
    fail :expired
  }

  @timeline.undo()
}

// Closes the newest mark, and leaves its changes in place. An older mark can still undo them. It
// only fails if no mark is open.
pub fn Table.keep(edit self) fails MarkError {
  spec depth = (old self).open_marks() - 1
  claim never panics
  claim terminates
  claim if depth < 0 { fails :no_mark and identical(self, old self) } else { succeeds }

  claim @closes_mark_of(old self) and @has_history_of(old self) and @looks_like(old self)
  claim if depth >= 0 { moves_at_most(min((old self).changes_since(depth), @room())) }

  if @open_marks() == 0 { fail :no_mark }
  @timeline.keep()
}

// Lists what `written` would, in a new table that had just the changes since the newest mark.
pub fn Table.written_since_mark<T: Owned + Copy>(self) -> List<WrittenCell<T>> fails MarkError {
  spec depth = @open_marks() - 1
  claim never panics
  claim terminates
  claim if depth < 0 {
    fails :no_mark
  } else if @is_expired(depth) {
    fails :expired
  } else {
    succeeds and @history_since(depth).is_listed_by(result)
  }

  if @open_marks() == 0 { fail :no_mark }
  if @has_expired() { fail :expired }
  @timeline.written_since(@timeline.pending.size - @timeline.marks.since)
}

// Whether the newest mark has expired.
fn Table.has_expired(self) -> Bool { not @timeline.marks.is_any_good }
