// A table's writes and fills, in the order in which they were made.
//
// A stamp is a position in the journal, so a larger stamp is a newer one. Each slot holds the stamp
// of its latest entry, and a cell shows the newest entry of the four slots that cover it.

import ./shape { Shape }

// The stamp of a slot that has no entry. Its place in the journal holds the table's initial value.
const unstamped = 0

pub type Journal<T: Owned> {
  pub readonly shape: Shape,
  stamps: List<u32>,  // For each slot, the stamp of its latest entry.
  slots: List<u32>,   // For each stamp, the slot that it was given to.
  values: List<T>,    // For each stamp, the value that was written or filled.
}

pub fn Journal.new<T: Owned + Copy>(shape: Shape, initial: T) -> Journal<T> {
  Journal {
    shape,
    stamps: List.filled(shape.slots(), u32(unstamped)),
    slots: [0],
    values: [initial],
  }
}

pub fn Journal.value_at(self, row: Int, column: Int) -> read T {
  require @shape.has_cell(row, column)

  @values[max(@stamps[@shape.cell_slot(row, column)], @newest_fill(row, column))]
}

// Whether the cell has a write that no fill has hidden.
pub fn Journal.is_written(self, row: Int, column: Int) -> Bool {
  require @shape.has_cell(row, column)

  @stamps[@shape.cell_slot(row, column)] > @newest_fill(row, column)
}

// Returns the stamp of the last fill that covered the cell.
fn Journal.newest_fill(self, row: Int, column: Int) -> u32 {
  require @shape.has_cell(row, column)

  newest_line = max(@stamps[@shape.row_slot(row)], @stamps[@shape.column_slot(column)])
  max(newest_line, @stamps[@shape.whole_slot()])
}

pub fn Journal.write(edit self, row: Int, column: Int, take value: T) {
  require @shape.has_cell(row, column)

  slot = @shape.cell_slot(row, column)
  if @is_written(row, column) {
    // The cell's stamp already beats every fill that covers it, so it needs no newer one.
    @values[@stamps[slot]] = value
  } else {
    @record(slot, value)
  }
}

// Makes this value the newest entry of all, so that it shows in each cell that the slot covers.
pub fn Journal.record(edit self, slot: Int, take value: T) {
  require 0 <= slot < @shape.slots()

  @stamps[slot] = u32(@slots.size)
  @slots.push(u32(slot))
  @values.push(value)
}
