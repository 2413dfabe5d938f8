// A table's writes and fills, in the order in which they were made.
//
// A stamp is a position in the journal, so a larger stamp is a newer one. Each slot holds the stamp
// of its latest entry, and a cell shows the newest entry of the four slots that cover it.
//
// The journal has a fixed size. Before it fills up, a pass of renewal goes through it from oldest
// to newest, a few entries for each one that's added. The pass moves each entry that's still in
// effect to the lowest free stamp, and takes the stamp away from each slot whose entry is hidden.
// No entry ever moves past another, so stamps compare correctly even in the middle of a pass.
//
//     0         1          kept       cursor                next
//     | initial | renewed  | free     | waiting for renewal | free     |
//
// When the cursor reaches `next`, the stamps wrap around: new ones carry on from `kept`.

part journal_spec

import ./shape { Shape, whole_area }

// The stamp of a slot that has no entry.
const unstamped = 0
const first_stamp = 1

// How many entries a pass looks at for each one that's added.
const pace = 8

// A pass waits until the journal has grown to this many times what the last one kept, and by at
// least `least_growth` entries. Waiting until it's nearly full would be correct too, but a short
// journal stays in the cache, and is quick to list.
const growth_factor = 2
const least_growth = 64

pub type Journal<T: Owned> {
  pub readonly shape: Shape,
  fills: List<Fill<T>>,  // For each area, its latest fill.
  stamps: List<u32>,     // For each cell, the stamp of its latest entry.
  slots: List<u32>,      // For each stamp, the slot that it was given to.
  values: List<T>,       // For each stamp of a write, the value that was written.
  kept: Size = first_stamp,
  cursor: Size = first_stamp,
  next: Size = first_stamp,
  may_renew_at: Size,   // A fill starts a pass once `next` has reached this.
  must_renew_at: Size,  // So does a write, since a later pass might not finish in time.
} where stamps.size == shape.cells and fills.size == shape.areas()

// The value is kept here, and not in the fill's entry, so that most reads needn't visit the
// entries.
data Fill<T: Owned> { stamp: u32, value: T }

pub data WrittenCell<T: Owned> { row: Int, column: Int, value: T }

// The most entries that can be added during one pass. A pass gains `pace - 1` entries on each, so
// it finishes in time if it starts by `pace - 1` margins. It keeps at most one entry for each slot
// and those that were added meanwhile, and this size makes that few enough for the next pass. The
// extra 1 is for the pass's last turn, which may be a short one.
fn margin(shape: Shape) -> Int { (first_stamp + shape.slots() + 1).ceil_div(pace - 2) }

fn capacity(shape: Shape) -> Int { pace * margin(shape) }

fn worth_renewing_at(kept: Size) -> Int { growth_factor * kept + least_growth }

pub fn Journal.new<T: Owned + Copy>(shape: Shape, initial: T) -> Journal<T> {
  tested claim result.is_sound() and result.is_on_schedule() and result.shape == shape
  tested claim every row in 0..shape.rows {
    every column in 0..shape.columns {
      identical(result.value_at(row, column), initial) and not result.is_written(row, column)
    }
  }

  must_renew_at = (pace - 1) * margin(shape)
  Journal {
    shape,
    fills: List.filled(shape.areas(), Fill { stamp: unstamped, value: initial }),
    stamps: List.filled(shape.cells, u32(unstamped)),
    slots: List.filled(capacity(shape), u32(0)),
    values: List.filled(capacity(shape), initial),
    may_renew_at: min(worth_renewing_at(first_stamp), must_renew_at),
    must_renew_at,
  }
}

pub fn Journal.value_at(self, row: Int, column: Int) -> read T {
  require @shape.has_cell(row, column)

  if @is_written(row, column) { return @values[@stamps[@shape.cell_slot(row, column)]] }
  @fills[@newest_fill(row, column)].value
}

// Whether the cell has a write that no fill has hidden.
pub fn Journal.is_written(self, row: Int, column: Int) -> Bool {
  require @shape.has_cell(row, column)

  @stamps[@shape.cell_slot(row, column)] > @fills[@newest_fill(row, column)].stamp
}

// Returns the area of the last fill that covered the cell.
fn Journal.newest_fill(self, row: Int, column: Int) -> u32 {
  require @shape.has_cell(row, column)

  newest_line = max(@rank(@shape.row_area(row)), @rank(@shape.column_area(column)))
  u32.wrap(max(newest_line, @rank(whole_area)))
}

// Packs an area below its stamp, so that the newest can be picked without a branch.
fn Journal.rank(self, area: Size) -> u64 { u64(@fills[area].stamp) << 32 | u64(area) }

fn Journal.stamp(self, slot: Size) -> edit u32 {
  if slot < @shape.cells { @stamps[slot] } else { @fills[slot - @shape.cells].stamp }
}

pub fn Journal.written_cells<T: Owned + Copy>(self) -> List<WrittenCell<T>> {
  spec was_ready = old (@is_sound())
  tested claim if was_ready {
    every cell in result { @is_current(cell) }
  }

  tested claim if was_ready { @lists_each_written_cell_once(result) }

  // Nothing from before the last fill of the whole table can be in effect.
  var cells = List<WrittenCell<T>>(), stamp = @stamp_after(@fills[whole_area].stamp)
  while stamp < @next {
    decreases @next - stamp

    slot = @slots[stamp]
    if slot < @shape.cells and @stamp(slot) == stamp {
      (row, column) = @shape.position(slot)
      if @is_written(row, column) {
        cells.push(WrittenCell { row, column, value: @values[stamp] })
      }
    }

    stamp = @stamp_after(stamp)
  }

  cells
}

// Steps over the stamps that a pass has freed so far.
fn Journal.stamp_after(self, stamp: Size) -> Int {
  if stamp + 1 == @kept { @cursor } else { stamp + 1 }
}

pub fn Journal.write(edit self, row: Int, column: Int, take value: T) {
  require @shape.has_cell(row, column)
  spec was_ready = old (@is_sound() and @is_on_schedule())
  tested claim if was_ready { @is_sound() and @is_on_schedule() }
  tested claim if was_ready {
    @reads_like_after(old self, @shape.cell_slot(row, column), old value)
  }

  claim Journal.renew_one.calls.size <= 8

  slot = @shape.cell_slot(row, column)
  if @is_written(row, column) {
    // The cell's stamp already beats every fill that covers it, so it needs no newer one.
    @values[@stamp(slot)] = value
    return
  }

  // Only fills leave entries to free, so a write doesn't start a pass until it has to.
  @append(slot, value)
  if @is_renewing() or @next >= @must_renew_at { @renew_some() }
}

// Puts the value in each cell of the area.
pub fn Journal.fill(edit self, area: Int, take value: T) {
  require 0 <= area < @shape.areas()
  spec was_ready = old (@is_sound() and @is_on_schedule())
  tested claim if was_ready { @is_sound() and @is_on_schedule() }
  tested claim if was_ready { @reads_like_after(old self, @shape.cells + area, old value) }
  claim Journal.renew_one.calls.size <= 8

  @append(@shape.cells + area, value)
  if @is_renewing() or @next >= @may_renew_at { @renew_some() }
}

fn Journal.append(edit self, slot: Int, take value: T) {
  require 0 <= slot < @shape.slots()
  spec was_ready = old (@is_sound() and @next < @slots.size)
  tested claim if was_ready { @is_sound() and @reads_like_after(old self, slot, old value) }
  tested claim if was_ready { @most_kept() <= (old self).most_kept() + 1 }

  @stamp(slot) = u32(@next)
  @slots[@next] = u32(slot)
  if slot < @shape.cells {
    @values[@next] = value
  } else {
    @fills[slot - @shape.cells].value = value
  }

  @next += 1
}

fn Journal.is_renewing(self) -> Bool { @cursor > first_stamp }

fn Journal.renew_some(edit self) {
  spec was_ready = old (@is_sound() and @has_room(pace))
  tested claim if was_ready { @is_sound() and @is_on_schedule() }
  tested claim if was_ready { @reads_like(old self) }
  claim Journal.renew_one.calls.size <= pace

  for _ in 0..min(pace, @next - @cursor) { @renew_one() }

  if @cursor == @next { @wrap_around() }
}

// Leaves only the entries that are in effect.
pub fn Journal.compact(edit self) {
  spec was_ready = old (@is_sound() and @is_on_schedule())
  tested claim if was_ready { @is_sound() and @is_on_schedule() }
  tested claim if was_ready { @reads_like(old self) }

  // A pass that's under way may have kept entries that were hidden afterward.
  if @is_renewing() { @finish_pass() }
  @finish_pass()
}

fn Journal.finish_pass(edit self) {
  spec was_ready = old (@is_sound() and @has_room(0))
  tested claim if was_ready { @is_sound() and @is_on_schedule() }
  tested claim if was_ready { @reads_like(old self) }

  while @cursor < @next {
    decreases @next - @cursor

    @renew_one()
  }

  @wrap_around()
}

fn Journal.renew_one(edit self) {
  spec was_ready = old (@is_sound() and @cursor < @next)
  tested claim if was_ready { @is_sound() and @reads_like(old self) }
  tested claim if was_ready { @most_kept() <= (old self).most_kept() }

  stamp = @cursor
  slot = @slots[stamp]
  @cursor += 1
  if @stamp(slot) != stamp { return }  // The slot has a newer entry.

  if @is_hidden(slot) {
    @stamp(slot) = unstamped
  } else {
    @stamp(slot) = u32(@kept)
    @slots[@kept] = slot
    @values.swap(@kept, stamp)
    @kept += 1
  }
}

// Whether one newer fill covers all of the slot's cells.
fn Journal.is_hidden(self, slot: Size) -> Bool {
  require slot < @shape.slots()

  // This is the usual case, and it needs no division.
  if @stamp(slot) < @fills[whole_area].stamp { return true }
  if slot >= @shape.cells { return false }
  (row, column) = @shape.position(slot)
  not @is_written(row, column)
}

fn Journal.wrap_around(edit self) {
  spec was_ready = old (@is_sound() and @cursor == @next and @kept < @must_renew_at)
  tested claim if was_ready { @is_sound() and @is_on_schedule() }
  tested claim if was_ready { @reads_like(old self) }

  @next = @kept
  @may_renew_at = min(worth_renewing_at(@kept), @must_renew_at)
  @kept = first_stamp
  @cursor = first_stamp
}
