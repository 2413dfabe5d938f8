// A table's changes: the settled ones in a journal, and after them, any that may yet be undone.
//
// The journal only ever sees a change once it's there for good, so an undo has nothing to put back.
// It just drops pending changes. Until then, reads and listings lay those over the journal.

import hint
import ./journal { Journal, WrittenCell }
import ./pending { Pending, Room, no_change }
import ./shape { Shape, whole_area }

pub type Timeline<T: Owned> { pub readonly journal: Journal<T>, pub readonly pending: Pending<T> }

internal fn Timeline.new<T: Owned + Copy>(shape: Shape, initial: T, room: Room) -> Timeline<T> {
  Timeline {
    journal: Journal.new(shape, initial),
    pending: Pending<T>.new(shape.cell_slots + shape.areas(), room),
  }
}

internal fn Timeline.value_at(self, row: Int, column: Int) -> read T {
  hint.no_inline()
  if @pending.size > 0 {
    newest = @newest_change(row, column)
    if newest != no_change { return @pending.value(newest) }
  }

  @settled_value_at(row, column)
}

internal inline fn Timeline.settled_value_at(self, row: Int, column: Int) -> read T {
  @journal.value_at(row, column)
}

// Whether the cell has a write that no fill has hidden.
internal fn Timeline.is_written(self, row: Int, column: Int) -> Bool {
  if @pending.size > 0 {
    newest = @newest_change(row, column)
    if newest != no_change { return @pending.slot(newest) < @journal.shape.cell_slots }
  }

  @journal.is_written(row, column)
}

// Returns the index of the last pending write or fill that covers the cell, or `no_change`.
fn Timeline.newest_change(self, row: Int, column: Int) -> Int {
  max(@newest_write(row, column), @newest_fill(row, column))
}

fn Timeline.newest_write(self, row: Int, column: Int) -> Int {
  @pending.newest(@journal.shape.cell_slot(row, column))
}

fn Timeline.newest_fill(self, row: Int, column: Int) -> Int {
  shape = @journal.shape
  row_fill = @pending.newest(shape.cell_slots + shape.row_area(row))
  column_fill = @pending.newest(shape.cell_slots + shape.column_area(column))
  max(@pending.newest(shape.cell_slots + whole_area), max(row_fill, column_fill))
}

// These two make a change that can't be undone, while no other is pending.
internal inline fn Timeline.write(edit self, row: Int, column: Int, take value: T) {
  @journal.write(row, column, value)
}

internal inline fn Timeline.fill(edit self, area: Int, take value: T) { @journal.fill(area, value) }

// Makes a change that can be undone for as long as there's room for it.
internal fn Timeline.hold(edit self, slot: u32, take value: T) {
  if @pending.is_full() {
    if @pending.size == 0 { return @settle(slot, value) }
    @settle_oldest()
  }

  @pending.push(slot, value)
}

internal fn Timeline.take_back(edit self, count: u32) {
  for _ in 0..count { @pending.drop_newest() }
}

internal fn Timeline.settle_all(edit self) {
  for _ in 0..@pending.size { @settle_oldest() }
}

fn Timeline.settle_oldest(edit self) {
  (slot, value) = @pending.take_oldest()
  @settle(slot, value)
}

fn Timeline.settle(edit self, slot: u32, take value: T) {
  if slot < @journal.shape.cell_slots {
    (row, column) = @journal.shape.position(slot)
    @journal.write(row, column, value)
  } else {
    @journal.fill(slot - @journal.shape.cell_slots, value)
  }
}

internal fn Timeline.compact(edit self) { @journal.compact() }

internal fn Timeline.written_cells<T: Owned + Copy>(self) -> List<WrittenCell<T>> {
  if @pending.size == 0 { return @journal.written_cells() }

  var cells = @list_settled()
  for index in 0..@pending.size {
    (row, column) = @first_write(0, index) else continue
    if @newest_fill(row, column) != no_change or not @journal.is_written(row, column) {
      cells.push(@rewritten(row, column))
    }
  }

  cells
}

// Lists the journal's writes that no pending fill hides, with their latest values.
fn Timeline.list_settled<T: Owned + Copy>(self) -> List<WrittenCell<T>> {
  var cells = List<WrittenCell<T>>()
  if @pending.newest(@journal.shape.cell_slots + whole_area) != no_change { return cells }

  settled = @journal.written_cells()
  cells.reserve_exact(settled.size)
  for cell in take settled {
    if @newest_fill(cell.row, cell.column) != no_change { continue }
    is_rewritten = @newest_write(cell.row, cell.column) != no_change
    cells.push(if is_rewritten { @rewritten(cell.row, cell.column) } else { cell })
  }

  cells
}

// Lists the writes that would be in effect if the first change had been the pending one at `start`.
internal fn Timeline.written_since<T: Owned + Copy>(self, start: u32) -> List<WrittenCell<T>> {
  var cells = List<WrittenCell<T>>()
  for index in start..@pending.size {
    if @first_write(start, index) is some((row, column)) { cells.push(@rewritten(row, column)) }
  }

  cells
}

// Returns the change's cell, if it's that cell's first write since both `start` and its last fill.
fn Timeline.first_write(self, start: Int, index: Int) -> (Int, Int)? {
  slot = @pending.slot(index)
  if slot >= @journal.shape.cell_slots { return none }

  (row, column) = @journal.shape.position(slot)
  from = max(start, @newest_fill(row, column) + 1)
  if @pending.previous(index) < from <= index { (row, column) } else { none }
}

fn Timeline.rewritten<T: Owned + Copy>(self, row: Int, column: Int) -> WrittenCell<T> {
  WrittenCell { row, column, value: @pending.value(@newest_write(row, column)) }
}
