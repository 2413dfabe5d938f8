// A table's changes: the settled ones in a journal, and after them, the pending ones.
//
// The journal only ever sees a change once it's there for good, so an undo has nothing to put back.
// It just drops pending changes. Until then, reads and listings lay those over the journal.
// settling.stet decides which changes are pending.

part settling, timeline_spec

import ./history {
  Change, History, from_start, join_at, last_of, list_has_no_gap, list_next, one_more,
  skip_unlisted,
}
import ./journal { Journal, WrittenCell, shrink_if_half_empty, takes_turns }
import ./marks { Marks, Position }
import ./pending { Pending, Room, no_change }
import ./shape { Shape, slot_of_position, whole_area }

pub type Timeline<T: Owned> {
  pub readonly journal: Journal<T>,
  pub readonly pending: Pending<T>,
  pub readonly marks: Marks,

  // Whether a mark is good or a change is pending. If not, calls go straight to the journal.
  pub readonly uses_pending: Bool = false,

  settled_changes: ProofOnly<List<Change<T>>>,
}

internal fn Timeline.new<T: Owned + Copy>(shape: Shape, initial: T, room: Room) -> Timeline<T> {
  spec first = Change<T> { slot: shape.cell_slots + whole_area, value: initial }
  claim result.is_sound() and result.journal.shape == shape
  claim result.has_true_marks() and result.marks.room == room and result.marks.open_count() == 0
  claim identical(result.history().changes, [first])

  proof one_more(History<T> { shape, changes: [] }, first)
  Timeline {
    journal: Journal.new(shape, initial),
    pending: Pending<T>.new(shape.cell_slots + shape.areas(), room),
    marks: Marks.new(room),
    settled_changes: proof_only([first]),
  }
}

internal fn Timeline.value_at(self, row: Int, column: Int) -> read T {
  require @journal.shape.has_cell(row, column)
  proved require @is_sound()
  spec slot = @journal.shape.slot_of(row, column)
  claim never panics
  claim identical(some(result), @history().shown(slot))

  proof join_at(@settled(), @pending_history(), slot)
  if @pending.size > 0 {
    newest = @newest_change(row, column)
    if newest != no_change {
      if @pending.is_erase(newest) { return @ground_at(row, column) }
      return @pending.value(newest)
    }
  }

  @settled_value_at(row, column)
}

// Returns the value of the last fill that covered the cell.
fn Timeline.ground_at(self, row: Int, column: Int) -> read T {
  proved require @is_sound() and @pending.size > 0 and @journal.shape.is_inside(row, column)
  spec slot = @journal.shape.slot_of(row, column)
  claim never panics
  claim identical(some(result), @history().ground(slot))

  proof join_at(@settled(), @pending_history(), slot)
  fill = @newest_fill(row, column)
  if fill != no_change { return @pending.value(fill) }
  @journal.ground_at(row, column)
}

internal inline fn Timeline.settled_value_at(self, row: Int, column: Int) -> read T {
  require @journal.shape.has_cell(row, column)
  proved require @is_sound()
  claim never panics
  claim identical(some(result), @settled().shown(@journal.shape.slot_of(row, column)))

  @journal.value_at(row, column)
}

// Whether the cell has a write that hasn't been hidden or erased.
internal fn Timeline.is_written(self, row: Int, column: Int) -> Bool {
  require @journal.shape.has_cell(row, column)
  proved require @is_sound()
  spec slot = @journal.shape.slot_of(row, column)
  claim never panics
  claim result == @history().shows_write(slot)

  proof join_at(@settled(), @pending_history(), slot)
  if @pending.size > 0 {
    newest = @newest_change(row, column)
    if newest != no_change {
      return @pending.slot(newest) < @journal.shape.cell_slots and not @pending.is_erase(newest)
    }
  }

  @journal.is_written(row, column)
}

// Returns the index of the last pending change that covers the cell, or `no_change`.
fn Timeline.newest_change(self, row: Int, column: Int) -> Int {
  proved require @is_sound() and @pending.size > 0 and @journal.shape.is_inside(row, column)

  max(@newest_own(row, column), @newest_fill(row, column))
}

// The same, for a fill or an erase.
inline fn Timeline.newest_clearing(self, row: Int, column: Int) -> Int {
  proved require @is_sound() and @pending.size > 0 and @journal.shape.is_inside(row, column)
  claim never panics
  claim result == @pending_history().cleared_at(@journal.shape.slot_of(row, column))

  max(@pending.newest_erase(@journal.shape.cell_slot(row, column)), @newest_fill(row, column))
}

// The same, for a write or an erase.
fn Timeline.newest_own(self, row: Int, column: Int) -> Int {
  proved require @is_sound() and @pending.size > 0 and @journal.shape.is_inside(row, column)
  claim never panics
  claim result == last_of(@pending.changes, @journal.shape.slot_of(row, column))

  @pending.newest(@journal.shape.cell_slot(row, column))
}

fn Timeline.newest_fill(self, row: Int, column: Int) -> Int {
  proved require @is_sound() and @pending.size > 0 and @journal.shape.is_inside(row, column)
  claim never panics
  claim result == @pending_history().covered_at(@journal.shape.slot_of(row, column))

  shape = @journal.shape
  row_fill = @pending.newest(shape.cell_slots + shape.row_area(row))
  column_fill = @pending.newest(shape.cell_slots + shape.column_area(column))
  max(@pending.newest(shape.cell_slots + whole_area), max(row_fill, column_fill))
}

// These three give the journal a change, which goes before any that are pending.
internal inline fn Timeline.write(edit self, row: Int, column: Int, take value: T) {
  require @journal.shape.has_cell(row, column)
  proved require @is_sound()
  spec change = Change<T> { slot: (old @journal).shape.slot_of(row, column), value: old value }
  claim never panics
  claim @is_sound() and identical(@settled(), (old self).settled().then([change]))

  @journal.write(row, column, value)
  proof journal_follows(old @journal, @journal, (old self).settled(), change)
  @settled_changes = proof_only(@settled_changes + [change])
}

internal inline fn Timeline.erase(edit self, row: Int, column: Int) {
  require @journal.shape.has_cell(row, column)
  proved require @is_sound()
  spec change = Change<T> { slot: (old @journal).shape.slot_of(row, column), value: none }
  claim never panics
  claim @is_sound() and identical(@settled(), (old self).settled().then([change]))

  @journal.erase(row, column)
  proof journal_follows(old @journal, @journal, (old self).settled(), change)
  @settled_changes = proof_only(@settled_changes + [change])
}

internal inline fn Timeline.fill(edit self, area: Int, take value: T) {
  require 0 <= area < @journal.shape.areas()
  proved require @is_sound()
  spec change = Change<T> { slot: (old @journal).shape.cell_slots + area, value: old value }
  claim never panics
  claim @is_sound() and identical(@settled(), (old self).settled().then([change]))

  @journal.fill(area, value)
  proof journal_follows(old @journal, @journal, (old self).settled(), change)
  @settled_changes = proof_only(@settled_changes + [change])
}

internal fn Timeline.compact(edit self) {
  proved require @is_sound()
  claim never panics
  claim @is_sound()

  @journal.compact()
}

internal fn Timeline.written_cells<T: Owned + Copy>(self) -> List<WrittenCell<T>> {
  proved require @is_sound()
  claim never panics
  claim @history().is_listed_by(result)

  if @pending.size == 0 { return @list_journal() }

  var cells = @list_settled()
  for index in 0..@pending.size {
    invariant @history().lists_before(@settled().size() + index, cells)
      and cells.size < (1 << 32) + index

    spec position = @settled().size() + index
    proof join_at(@settled(), @pending_history(), @pending.changes[index].slot)
    if @first_write(0, index) is some((row, column))
        and (@newest_clearing(row, column) != no_change or not @journal.is_written(row, column)) {
      cell = @rewritten(row, column)
      proof list_next(@history(), cells, cell)
      cells.push(cell)
    } else {
      // This is a fill, an erase, a rewrite or a write that's no longer in effect.
      prove not @history().is_listed_at(position)
    }
  }

  cells
}

inline fn Timeline.list_journal<T: Owned + Copy>(self) -> List<WrittenCell<T>> {
  proved require @is_sound()
  claim never panics
  claim @settled().is_listed_by(result) and result.size < 1 << 32

  cells = @journal.written_cells()
  proof journal_lists(@journal, @settled(), @journal.entry_total(), cells)
  cells
}

// Lists the journal's writes that no pending fill or erase clears, with their latest values.
fn Timeline.list_settled<T: Owned + Copy>(self) -> List<WrittenCell<T>> {
  proved require @is_sound() and @pending.size > 0
  claim never panics
  claim @history().lists_before(@settled().size(), result) and result.size < 1 << 32

  var cells = List<WrittenCell<T>>()
  if @pending.newest(@journal.shape.cell_slots + whole_area) != no_change {
    prove every slot in 0..@journal.shape.cell_slots {
      @history().is_joined_at(slot, @settled(), @pending_history())
    } by {
      join_at(@settled(), @pending_history(), slot)
    }

    return cells
  }

  settled = @list_journal()
  spec all = settled
  reserved = settled.size
  cells.reserve_exact(reserved)
  for at, cell in take settled {
    invariant @history().lists_before(@settled().rank_after(all, at), cells) and cells.size <= at

    spec rank = @settled().rank_of(cell)
    proof {
      list_has_no_gap(@settled(), all, at)
      gap_stays_empty(@settled(), @pending_history(), @settled().rank_after(all, at), rank)
      skip_unlisted(@history(), @settled().rank_after(all, at), rank, cells)
      join_at(@settled(), @pending_history(), @journal.shape.slot_of(cell.row, cell.column))
    }

    if @newest_clearing(cell.row, cell.column) != no_change { continue }

    is_rewritten = @newest_own(cell.row, cell.column) != no_change
    current = if is_rewritten { @rewritten(cell.row, cell.column) } else { cell }
    proof list_next(@history(), cells, current)
    cells.push(current)
  }

  proof {
    list_has_no_gap(@settled(), all, all.size)
    gap_stays_empty(
      @settled(),
      @pending_history(),
      @settled().rank_after(all, all.size),
      @settled().size(),
    )
  }

  shrink_if_half_empty(edit cells, reserved)
  cells
}

// Lists the writes that would be in effect if the first change had been the pending one at `start`.
internal fn Timeline.written_since<T: Owned + Copy>(self, start: u32) -> List<WrittenCell<T>> {
  proved require @is_sound() and start <= @pending.size
  spec since = @pending_history().between(start, @pending.size)
  claim never panics
  claim since.is_listed_by(result)

  var cells = List<WrittenCell<T>>()
  for index in start..@pending.size {
    invariant since.lists_before(index - start, cells) and cells.size <= index

    proof from_start(@pending_history(), start, @pending.changes[index].slot)
    if @first_write(start, index) is some((row, column)) {
      cell = @rewritten(row, column)
      proof list_next(since, cells, cell)
      cells.push(cell)
    } else {
      proof skip_unlisted(since, index - start, index - start + 1, cells)
    }
  }

  cells
}

// Returns the change's cell, if it's that cell's first write since `start` and its last clearing.
// Without `inline`, here and on `newest_clearing`, a listing under a mark does a fifth more work.
inline fn Timeline.first_write(self, start: Int, index: Int) -> (Int, Int)? {
  proved require @is_sound() and 0 <= start <= index < @pending.size
  claim never panics
  claim (result is not none)
    == @pending_history().between(start, @pending.size).is_listed_at(index - start)
  claim if result is some((row, column)) {
    @journal.shape.is_inside(row, column)
      and @journal.shape.slot_of(row, column) == @pending.changes[index].slot
  }

  slot = @pending.slot(index)
  if slot >= @journal.shape.cell_slots { return none }

  (row, column) = @journal.shape.position(slot)
  proof slot_of_position(@journal.shape, slot)
  proof from_start(@pending_history(), start, slot)
  from = max(start, @newest_clearing(row, column) + 1)
  if @pending.previous(index) < from <= index { (row, column) } else { none }
}

fn Timeline.rewritten<T: Owned + Copy>(self, row: Int, column: Int) -> WrittenCell<T> {
  proved require @is_sound() and @journal.shape.is_inside(row, column)
  spec newest = last_of(@pending.changes, @journal.shape.slot_of(row, column))
  proved require newest != no_change and @pending.changes[newest].value is not none
  claim never panics
  claim result.row == row
    and result.column == column
    and identical(some(result.value), @pending.changes[newest].value)

  WrittenCell { row, column, value: @pending.value(@newest_own(row, column)) }
}
