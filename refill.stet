// A scratch table whose rows, columns or entire contents can be refilled in constant time.
//
// Rows and columns count from 0. Naming one that the table doesn't have is the caller's mistake,
// and panics as a List's index does, except in `get`.

pub module

// Each call says `claim never panics` for itself, and an importer can have `must not panic`. That
// line here would make every importer prove the package, and may stop those that don't have it.

import ./entries { Entries }
import ./history { Change, History, one_more }
import ./journal { Journal }
import ./marks { Marks, Position }
import ./pending { Pending, Room, max_room }
import ./shape { Shape, max_slots, whole_area }
import ./timeline { Timeline }

pub type Table<T: Owned> {
  timeline: Timeline<T>,
  marks: Marks,
  is_holding: Bool = false,  // Until it is, reads and changes go straight to the journal.
}
  claim @timeline.is_sound() and @has_true_marks()

// A cell that `written` lists: its `row`, `column` and `value`.
pub type WrittenCell<T: Owned> = journal.WrittenCell<T>

// The table would need more stamps than fit in 32 bits, or else its room is a billion or more.
pub data TooLarge { rows: Size, columns: Size }

TooLarge is Shown {
  fn text(self) -> Text {
    reason = if Shape.of(@rows, @columns) is none {
      "its cells, rows and columns must add up to less than {max_slots.with_commas()}"
    } else {
      "its room must be less than {max_room.with_commas()}"
    }

    "a table of {@rows} by {@columns} is too large: {reason}"
  }
}

// Why a table can't go back to its newest mark.
pub type MarkError = no_mark | expired

MarkError is Shown {
  fn text(self) -> Text {
    match self {
      :no_mark => "no mark is open"
      :expired => "the mark expired: there were more changes since it than the table's room"
    }
  }
}

// Makes a table with `initial` in every cell, and room to undo that many changes. It sets aside
// all the memory that they will ever need, so it takes time in proportion to those sizes.
pub fn Table.new<T: Owned + Copy>(rows: Size, columns: Size, initial: T, room: Size = 0) -> Table<T>
    fails TooLarge {
  claim never panics
  claim fails == (rows * columns + rows + columns >= 3_200_000_000 or room >= 1_000_000_000)
  claim if succeeds { result.rows() == rows and result.columns() == columns }
  claim if succeeds { result.is_filled_with(initial) }
  claim if succeeds { result.room() == room and result.open_marks() == 0 }

  if room >= max_room { fail TooLarge { rows, columns } }
  shape = Shape.of(rows, columns) else fail TooLarge { rows, columns }
  proof one_more(
    History<T> { shape, changes: [] },
    Change { slot: shape.cell_slots + whole_area, value: initial },
  )
  Table { timeline: Timeline.new(shape, initial, room), marks: Marks.new(room) }
}

pub fn Table.rows(self) -> Size { @timeline.journal.shape.rows }

pub fn Table.columns(self) -> Size { @timeline.journal.shape.columns }

pub fn Table.has_cell(self, row: Int, column: Int) -> Bool {
  @timeline.journal.shape.has_cell(row, column)
}

// Returns the cell's last write if it `is_written`, and otherwise the last fill that covered it.
pub inline fn Table.at(self, row: Int, column: Int) -> read T {
  require @has_cell(row, column)
  claim never panics
  claim terminates
  claim identical(some(result), @history().shown(@slot_of(row, column)))

  if @takes_slow_path() { return @timeline.value_at(row, column) }
  @timeline.settled_value_at(row, column)
}

// Like `at`, but returns none for a cell that's outside the table.
pub inline fn Table.get(self, row: Int, column: Int) -> read T? {
  claim never panics
  claim terminates
  claim (result is not none) == (0 <= row < @rows() and 0 <= column < @columns())
  claim if result is some(value) { identical(value, @at(row, column)) }

  if @has_cell(row, column) { @at(row, column) } else { none }
}

// Whether the cell was written by `set`, and hasn't been erased or covered by a fill since.
pub fn Table.is_written(self, row: Int, column: Int) -> Bool {
  require @has_cell(row, column)
  claim never panics
  claim terminates
  claim result == @holds_write(row, column)

  @timeline.is_written(row, column)
}

// Lists each cell that `is_written`, once, in the order in which they came to be written. In steady
// use it takes time for the cells that it lists, and not for what was filled or erased. The list
// holds about twice the memory that they need at most.
pub fn Table.written<T: Owned + Copy>(self) -> List<WrittenCell<T>> {
  claim never panics
  claim terminates
  claim @history().is_listed_by(result)
  claim every cell in result {
    @has_cell(cell.row, cell.column) and identical(cell.value, @at(cell.row, cell.column))
  }

  claim every r in 0..@rows() {
    every c in 0..@columns() {
      result.count(cell => cell.row == r and cell.column == c) == Int(@holds_write(r, c))
    }
  }

  claim every later in 0..result.size {
    every earlier in 0..later {
      @list_rank(result[earlier].row, result[earlier].column)
        < @list_rank(result[later].row, result[later].column)
    }
  }

  @timeline.written_cells()
}

// Writes one cell.
pub inline fn Table.set(edit self, row: Int, column: Int, take value: T) {
  require @has_cell(row, column)
  claim never panics
  claim never allocates
  claim terminates
  claim renews_a_few((old self).open_marks())
  claim @records(old self, (old self).slot_of(row, column), old value)
  claim @has_size_of(old self)
  claim @keeps_order_of(old self)
  claim every r in 0..@rows() {
    every c in 0..@columns() {
      if r == row and c == column {
        identical(@at(r, c), old value) and @holds_write(r, c) and @keeps_ground_at(r, c, old self)
      } else {
        @agrees_at(r, c, old self)
      }
    }
  }

  proof one_more(@history(), Change { slot: @slot_of(row, column), value })
  if @takes_slow_path() {
    @hold(@timeline.journal.shape.cell_slot(row, column), value)
  } else {
    @timeline.write(row, column, value)
  }
}

// Takes away a cell's write, if it has one. The cell leaves the list, and reads as the last fill
// that covered it, or as the initial value.
pub fn Table.erase(edit self, row: Int, column: Int) {
  require @has_cell(row, column)
  claim never panics
  claim never allocates
  claim terminates
  claim renews_a_few((old self).open_marks())
  claim @records(old self, (old self).slot_of(row, column), none)
  claim @has_size_of(old self)
  claim @keeps_order_of(old self)
  claim every r in 0..@rows() {
    every c in 0..@columns() {
      if r == row and c == column and (old self).holds_write(r, c) {
        @shows_ground_at(r, c) and @keeps_ground_at(r, c, old self)
      } else {
        @agrees_at(r, c, old self)
      }
    }
  }

  claim @shows_ground_at(row, column)

  proof one_more(@history(), Change<T> { slot: @slot_of(row, column), value: none })
  if @takes_slow_path() {
    @hold(@timeline.journal.shape.cell_slot(row, column), none)
  } else {
    @timeline.erase(row, column)
  }
}

// Puts the value in every cell of one row.
pub fn Table.fill_row(edit self, row: Int, take value: T) {
  require 0 <= row < @rows()
  claim never panics
  claim never allocates
  claim terminates
  claim renews_a_few((old self).open_marks())
  claim @records(old self, (old self).area_slot(1 + row), old value)
  claim @has_size_of(old self)
  claim @keeps_order_of(old self)
  claim every r in 0..@rows() {
    every c in 0..@columns() {
      if r == row { @is_filled_at(r, c, old value) } else { @agrees_at(r, c, old self) }
    }
  }

  @fill_area(@timeline.journal.shape.row_area(row), value)
}

// Puts the value in every cell of one column.
pub fn Table.fill_column(edit self, column: Int, take value: T) {
  require 0 <= column < @columns()
  claim never panics
  claim never allocates
  claim terminates
  claim renews_a_few((old self).open_marks())
  claim @records(old self, (old self).area_slot(1 + (old self).rows() + column), old value)
  claim @has_size_of(old self)
  claim @keeps_order_of(old self)
  claim every r in 0..@rows() {
    every c in 0..@columns() {
      if c == column { @is_filled_at(r, c, old value) } else { @agrees_at(r, c, old self) }
    }
  }

  @fill_area(@timeline.journal.shape.column_area(column), value)
}

// Puts the value in every cell of the table.
pub fn Table.fill(edit self, take value: T) {
  claim never panics
  claim never allocates
  claim terminates
  claim renews_a_few((old self).open_marks())
  claim @records(old self, (old self).area_slot(whole_area), old value)
  claim @has_size_of(old self)
  claim @is_filled_with(old value)

  @fill_area(whole_area, value)
}

inline fn Table.fill_area(edit self, area: Int, take value: T) {
  proved require 0 <= area < @timeline.journal.shape.area_count()
  spec change = Change<T> { slot: (old self).area_slot(area), value: old value }
  claim never panics
  claim @records(old self, change.slot, change.value)
    and @history().follows((old self).history(), change)

  proof one_more(@history(), change)
  if @takes_slow_path() {
    @hold(u32(@timeline.journal.shape.cell_slots + area), value)
  } else {
    @timeline.fill(area, value)
  }
}

// This has a branch of its own so that package.counts can say that it's rare, which it can't for an
// inline function's. Without that, a table with no marks is a fifth slower in some loops.
fn Table.takes_slow_path(self) -> Bool {
  if @is_holding { return true }
  false
}

fn Table.hold(edit self, slot: u32, take value: T?) {
  proved require @is_holding and @timeline.can_take(Change { slot, value })
  claim never panics
  claim takes_turns(2)
  claim @records(old self, slot, old value)

  @timeline.hold(slot, value, is_marked: @marks.since == 0)
  @marks.count_change()
  @is_holding = must_hold(@marks, @timeline.pending.size)
}

// Changes are held if a mark has to count them, or if others are still pending.
fn must_hold(marks: Marks, pending: u32) -> Bool { marks.since <= marks.room or pending > 0 }

// Forgets all hidden writes at once, which otherwise happens a few at a time. It changes no answer,
// and is never required. But if row or column fills have just hidden a great many writes, it saves
// the next calls of `written` from stepping over them. It takes time in proportion to the number
// of changes that the table still remembers.
pub fn Table.compact(edit self) {
  claim never panics
  claim terminates
  claim @has_history_of(old self)
    and @keeps_marks_of(old self, (old self).open_marks())
    and @open_marks() == (old self).open_marks()
  claim @has_size_of(old self)
  claim @keeps_order_of(old self)
  claim every r in 0..@rows() {
    every c in 0..@columns() { @agrees_at(r, c, old self) }
  }

  @timeline.compact()
}

// Sets a mark that `undo` can go back to. It expires as soon as there are more writes, erases and
// fills since it than the table's room.
pub fn Table.mark(edit self) {
  spec depth = (old self).open_marks()
  claim never panics
  claim terminates
  claim @has_history_of(old self)
    and @open_marks() == depth + 1
    and @keeps_marks_of(old self, depth)
  claim @changes_since(depth) == 0 and not @is_expired(depth) and @looks_like(old self)

  @marks.add(proof_only(Position { changes: @history().size() }))
  @is_holding = must_hold(@marks, @timeline.pending.size)
}

// How many marks have been set and not closed, including any that have expired.
pub fn Table.open_marks(self) -> Size { @marks.open() }

// Closes the newest mark, and takes back every change since it. If the mark has expired, this keeps
// the changes instead, and fails.
pub fn Table.undo(edit self) fails MarkError {
  spec depth = (old self).open_marks() - 1
  claim never panics
  claim terminates
  claim if depth < 0 {
    fails :no_mark and identical(self, old self)
  } else if (old self).is_expired(depth) {
    fails :expired
  } else {
    succeeds
  }

  claim @closes_mark_of(old self)
  claim if succeeds {
    identical(@history(), (old self).history_at(depth))
  } else {
    @has_history_of(old self) and @looks_like(old self)
  }

  claim if depth >= 0 { moves_at_most(min((old self).changes_since(depth), @room())) }

  if @marks.open() == 0 { fail :no_mark }
  if @has_expired() {
    @keep()
    fail :expired
  }

  @timeline.take_back(@marks.since)
  @marks.close(0)
  @is_holding = must_hold(@marks, @timeline.pending.size)
}

// Closes the newest mark, and leaves its changes in place. An older mark can still undo them. It
// only fails if no mark is open.
pub fn Table.keep(edit self) fails MarkError {
  spec depth = (old self).open_marks() - 1
  claim never panics
  claim terminates
  claim if depth < 0 { fails :no_mark and identical(self, old self) } else { succeeds }

  claim @closes_mark_of(old self) and @has_history_of(old self) and @looks_like(old self)
  claim if depth >= 0 { moves_at_most(min((old self).changes_since(depth), @room())) }

  if @marks.open() == 0 { fail :no_mark }
  kept = @marks.since
  @marks.close(kept)

  // An older mark may be at the same change.
  pending = @timeline.pending.size
  if 0 < kept < @marks.since and kept <= pending { @timeline.unmark(kept) }

  // If no good mark is left, nothing can undo the changes that were kept.
  if @marks.since > pending { @timeline.settle_some(min(kept, pending)) }
  @is_holding = must_hold(@marks, @timeline.pending.size)
}

// Lists what `written` would, in a new table that had just the changes since the newest mark.
pub fn Table.written_since_mark<T: Owned + Copy>(self) -> List<WrittenCell<T>> fails MarkError {
  spec depth = @open_marks() - 1
  claim never panics
  claim terminates
  claim if depth < 0 {
    fails :no_mark
  } else if @is_expired(depth) {
    fails :expired
  } else {
    succeeds and @history_since(depth).is_listed_by(result)
  }

  if @marks.open() == 0 { fail :no_mark }
  if @has_expired() { fail :expired }
  @timeline.written_since(@timeline.pending.size - @marks.since)
}

// Whether a change since the newest mark has had to settle, for lack of room.
fn Table.has_expired(self) -> Bool { @marks.since > @timeline.pending.size }

// The claims above are written in these terms.

// Whether the call has had one turn of upkeep at most, or two if a mark was open.
spec fn renews_a_few(open_marks: Int) -> Bool {
  takes_turns(if open_marks == 0 { 1 } else { 2 })
}

// A turn renews at most eight entries or other holders of stamps, takes at most eight steps of
// tidying, and settles at most one pending change.
spec fn takes_turns(most: Int) -> Bool {
  Journal.renew_one.calls.size + Journal.sweep_one.calls.size <= 8 * most
    and Entries.renew_bucket.calls.size <= 8 * most
    and Journal.join_one.calls.size + Journal.link_one.calls.size <= 8 * most
    and moves_at_most(most)
}

// Whether the call has taken back or settled at most this many pending changes.
spec fn moves_at_most(count: Int) -> Bool {
  Pending.drop_newest.calls.size + Pending.take_oldest.calls.size <= count
}

// What `is_written` returns. The other claims don't call that, since `stet prove` would then refuse
// them in each of a project's programs that doesn't call it too.
pub spec fn Table.holds_write(self, row: Int, column: Int) -> Bool {
  require @has_cell(row, column)

  @history().shows_write(@slot_of(row, column))
}

// The value of the last fill that covered the cell, or else the initial one. It's never none.
pub spec fn Table.ground(self, row: Int, column: Int) -> T? {
  require @has_cell(row, column)

  @history().ground(@slot_of(row, column))
}

pub spec fn Table.shows_ground_at(self, row: Int, column: Int) -> Bool {
  require @has_cell(row, column)

  identical(some(@at(row, column)), @ground(row, column)) and not @holds_write(row, column)
}

pub spec fn Table.keeps_ground_at(self, row: Int, column: Int, before: Table<T>) -> Bool {
  require @has_cell(row, column), before.has_cell(row, column)

  identical(@ground(row, column), before.ground(row, column))
}

pub spec fn Table.is_filled_at(self, row: Int, column: Int, value: T) -> Bool {
  require @has_cell(row, column)

  identical(@at(row, column), value) and @shows_ground_at(row, column)
}

pub spec fn Table.has_size_of(self, other: Table<T>) -> Bool {
  @rows() == other.rows() and @columns() == other.columns()
}

pub spec fn Table.is_filled_with(self, value: T) -> Bool {
  every r in 0..@rows() {
    every c in 0..@columns() { @is_filled_at(r, c, value) }
  }
}

pub spec fn Table.agrees_at(self, row: Int, column: Int, other: Table<T>) -> Bool {
  require @has_cell(row, column), other.has_cell(row, column)

  identical(@at(row, column), other.at(row, column))
    and @holds_write(row, column) == other.holds_write(row, column)
    and @keeps_ground_at(row, column, other)
}

// `written` lists cells in the order of this number, which has no other meaning.
pub spec fn Table.list_rank(self, row: Int, column: Int) -> Int {
  require @has_cell(row, column)

  @history().list_rank(@slot_of(row, column))
}

// The cells that are still written are in the same order, and a newly written one is after them.
pub spec fn Table.keeps_order_of(self, before: Table<T>) -> Bool {
  require @has_size_of(before)

  every row in 0..@rows() {
    every column in 0..@columns() {
      every r in 0..@rows() {
        every c in 0..@columns() {
          was_ahead = before.holds_write(row, column)
            and (not before.holds_write(r, c)
              or before.list_rank(row, column) < before.list_rank(r, c))
          if was_ahead and @holds_write(row, column) and @holds_write(r, c) {
            @list_rank(row, column) < @list_rank(r, c)
          }
        }
      }
    }
  }
}

// Each cell reads the same and has the same ground, and the same cells are written, in the same
// order.
pub spec fn Table.looks_like(self, other: Table<T>) -> Bool {
  @has_size_of(other) and every row in 0..@rows() {
    every column in 0..@columns() {
      @agrees_at(row, column, other) and @list_rank(row, column) == other.list_rank(row, column)
    }
  }
}

// Every change that hasn't been undone, starting with a fill of the initial value. All that
// the table shows depends only on this.
internal spec fn Table.history(self) -> History<T> { @timeline.history() }

internal spec fn Table.has_history_of(self, other: Table<T>) -> Bool {
  identical(@history(), other.history())
}

internal spec fn Table.room(self) -> Int { @marks.room }

// Marks are named by their depth, which is 0 for the oldest.
internal spec fn Table.mark_position(self, depth: Int) -> Int {
  require 0 <= depth < @open_marks()

  @marks.positions[depth].changes
}

internal spec fn Table.changes_since(self, depth: Int) -> Int {
  require 0 <= depth < @open_marks()

  @history().size() - @mark_position(depth)
}

internal spec fn Table.history_at(self, depth: Int) -> History<T> {
  require 0 <= depth < @open_marks()

  @history().between(0, @mark_position(depth))
}

internal spec fn Table.history_since(self, depth: Int) -> History<T> {
  require 0 <= depth < @open_marks()

  @history().between(@mark_position(depth), @history().size())
}

internal spec fn Table.is_expired(self, depth: Int) -> Bool {
  require 0 <= depth < @open_marks()

  @changes_since(depth) > @timeline.pending.size
}

// The first `count` marks are where they were, and none has expired or stopped being expired.
internal spec fn Table.keeps_marks_of(self, before: Table<T>, count: Int) -> Bool {
  @room() == before.room()
    and count <= min(@open_marks(), before.open_marks())
    and every depth in 0..count {
      @mark_position(depth) == before.mark_position(depth)
        and @is_expired(depth) == before.is_expired(depth)
    }
}

internal spec fn Table.closes_mark_of(self, before: Table<T>) -> Bool {
  @open_marks() == max(before.open_marks() - 1, 0) and @keeps_marks_of(before, @open_marks())
}

// The history has one more change, and a mark expires if that makes more since it than the room.
internal spec fn Table.records(self, before: Table<T>, slot: Int, value: T?) -> Bool {
  identical(@history(), before.history().then([Change { slot, value }]))
    and @room() == before.room()
    and @open_marks() == before.open_marks()
    and every depth in 0..@open_marks() {
      @mark_position(depth) == before.mark_position(depth)
        and @is_expired(depth) == (before.is_expired(depth) or @changes_since(depth) > @room())
    }
}

internal spec fn Table.slot_of(self, row: Int, column: Int) -> Int {
  @timeline.journal.shape.slot_of(row, column)
}

internal spec fn Table.area_slot(self, area: Int) -> Int {
  @timeline.journal.shape.cell_slots + area
}

// No change is pending unless it came after an open mark, and the first after a good one is marked.
spec fn Table.has_true_marks(self) -> Bool {
  now = @timeline.history().size()
  oldest = @marks.positions.first()?.changes else now
  @marks.is_sound(now)
    and @marks.room == @timeline.pending.room()
    and @timeline.pending.size <= now - oldest
    and @is_holding == (@marks.since <= @marks.room or @timeline.pending.size > 0)
    and every mark in @marks.positions {
      if @timeline.settled().size() <= mark.changes < now { @timeline.is_marked(mark.changes) }
    }
}
