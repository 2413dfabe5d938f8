// A table's writes and fills, in the order in which they were made.
//
// Each entry gets the next stamp, and a cell shows the newest entry of the four slots that cover
// it.
//
// The journal has a fixed size. Before it fills up, a pass of renewal goes through it from oldest
// to newest, a few entries for each one that's added. The pass moves each entry that's still in
// effect to the lowest free stamp, and takes the stamp away from each slot whose entry is hidden.
// No entry ever moves past another, so stamps compare correctly even in the middle of a pass.
//
//     0         kept       cursor                size
//     | renewed | free     | waiting for renewal | free     |
//
// When the cursor reaches the end, the stamps wrap around: new ones carry on from `kept`.
//
// A fill of the whole table hides every entry, so it needs no pass: it empties the journal, and
// retires its stamps. sweep.stet says how those are renewed.

part journal_spec

import ./entries { Entries, cached_buckets }
import ./shape { Shape, whole_area }
import ./sweep { Sweep }

// How many stamps a pass or a sweep looks at for each change.
const pace = 8

// A pass waits until the journal has grown to this many times what the last one kept, and by at
// least `least_growth` entries. Waiting until it's nearly full would be correct too, but a short
// journal stays in the cache, and is quick to list.
const growth_factor = 2
const least_growth = 64

pub type Journal<T: Owned> {
  pub readonly shape: Shape,
  fills: List<Fill<T>>,  // For each area, its latest fill.
  entries: Entries<T>,
  sweep: Sweep,
  kept: u32 = 0,
  cursor: u32 = 0,
  may_renew_at: Size,   // A fill starts a pass once there are this many entries.
  must_renew_at: Size,  // So does a write, since a later pass might not finish in time.
} where fills.size == shape.areas()

// The value is kept here, and not in the fill's entry, so that most reads needn't visit the
// entries.
data Fill<T: Owned> { stamp: u32, value: T }

pub data WrittenCell<T: Owned> { row: Int, column: Int, value: T }

// The most entries that can be added during one pass. A pass gains `pace - 1` entries on each, so
// it finishes in time if it starts by `pace - 1` margins. It keeps at most one entry for each slot
// and those that were added meanwhile, and this size makes that few enough for the next pass. The
// extra 2 is for the pass's last turn, which may be a short one.
fn margin(shape: Shape) -> Int { (shape.slots() + 2).ceil_div(pace - 2) }

fn capacity(shape: Shape) -> Int { pace * margin(shape) }

fn worth_renewing_at(kept: Size) -> Int { growth_factor * kept + least_growth }

// Tests ask for fewer buckets, so that a small table has chains and late entries too.
pub fn Journal.new<T: Owned + Copy>(
  shape: Shape,
  initial: T,
  least_buckets: Size = cached_buckets,
) -> Journal<T> {
  tested claim result.is_sound() and result.is_on_schedule() and result.shape == shape
  tested claim every row in 0..shape.rows {
    every column in 0..shape.columns {
      identical(result.value_at(row, column), initial) and not result.is_written(row, column)
    }
  }

  must_renew_at = (pace - 1) * margin(shape)
  entries = Entries.new(shape.cells, capacity(shape), least_buckets, initial)
  Journal {
    shape,
    fills: List.filled(shape.areas(), Fill { stamp: entries.last_retired(), value: initial }),
    sweep: Sweep.new(
      shape.areas() + entries.bucket_count(),
      u32.max_value() - u32(capacity(shape)),
    ),
    entries,
    may_renew_at: min(worth_renewing_at(0), must_renew_at),
    must_renew_at,
  }
}

pub fn Journal.value_at(self, row: Int, column: Int) -> read T {
  require @shape.has_cell(row, column)

  fill = @newest_fill(row, column)
  place = @entries.find(@shape.cell_slot(row, column), fill.end) else return @fills[fill.area].value
  @entries.value(place)
}

// Whether the cell has a write that no fill has hidden.
pub fn Journal.is_written(self, row: Int, column: Int) -> Bool {
  require @shape.has_cell(row, column)

  @find_write(row, column) is not none
}

inline fn Journal.find_write(self, row: Int, column: Int) -> u32? {
  require @shape.has_cell(row, column)

  @entries.find(@shape.cell_slot(row, column), @newest_fill(row, column).end)
}

// A fill hides the writes whose places are below its `end`.
data NewestFill { area: u32, end: Int }

// Returns the last fill that covered the cell.
inline fn Journal.newest_fill(self, row: Int, column: Int) -> NewestFill {
  require @shape.has_cell(row, column)

  newest_line = min(@rank(@shape.row_area(row)), @rank(@shape.column_area(column)))
  newest = min(newest_line, @rank(whole_area))
  NewestFill { area: u32.wrap(newest), end: @end_of(u32(newest >> 32)) }
}

// Packs an area below its age, so that the newest can be picked without a branch. Only retired
// stamps can tie, and then the whole table wins.
fn Journal.rank(self, area: Size) -> u64 { u64(@fill_age(area)) << 32 | u64(area) }

fn Journal.fill_age(self, area: Size) -> u32 { @entries.age(@fills[area].stamp) }

// Returns the place after the entry of this age, which is 0 or less if it was retired.
fn Journal.end_of(self, age: u32) -> Int { Int(@entries.size) + 1 - age }

pub fn Journal.written_cells<T: Owned + Copy>(self) -> List<WrittenCell<T>> {
  spec was_ready = old (@is_sound())
  tested claim if was_ready {
    every cell in result { @is_current(cell) }
  }

  tested claim if was_ready { @lists_each_written_cell_once(result) }

  // Nothing from before the last fill of the whole table can be in effect.
  start = u32(@end_of(@fill_age(whole_area)))
  var cells = List<WrittenCell<T>>()
  @list_between(start, @kept, edit cells)
  @list_between(max(start, @cursor), @entries.size, edit cells)
  cells
}

fn Journal.list_between<T: Owned + Copy>(
  self,
  start: u32,
  end: u32,
  edit cells: List<WrittenCell<T>>,
) {
  for place in start..end {
    if @is_write_in_effect(place) {
      (row, column) = @shape.position(@entries.slot(place))
      cells.push(WrittenCell { row, column, value: @entries.value(place) })
    }
  }
}

inline fn Journal.is_write_in_effect(self, place: Size) -> Bool {
  slot = @entries.slot(place)
  if slot >= @shape.cells { return false }
  (row, column) = @shape.position(slot)
  place >= @newest_fill(row, column).end
}

// A fill counts until one newer fill covers all of its area.
fn Journal.is_fill_in_effect(self, area: Size, place: u32) -> Bool {
  @fills[area].stamp == @entries.stamp_at(place) and @fill_age(area) <= @fill_age(whole_area)
}

pub fn Journal.write(edit self, row: Int, column: Int, take value: T) {
  require @shape.has_cell(row, column)
  spec was_ready = old (@is_sound() and @is_on_schedule())
  tested claim if was_ready { @is_sound() and @is_on_schedule() }
  tested claim if was_ready {
    @reads_like_after(old self, @shape.cell_slot(row, column), old value)
  }

  claim Journal.renew_one.calls.size + Journal.sweep_one.calls.size <= 8

  if @find_write(row, column) is some(place) {
    // The cell's stamp already beats every fill that covers it, so it needs no newer one.
    @entries.value(place) = value
    return
  }

  // Only fills leave entries to free, so a write doesn't start a pass until it has to.
  @entries.add_write(@shape.cell_slot(row, column), value)
  @renew_if_due(@must_renew_at)
}

// Puts the value in each cell of the area.
pub fn Journal.fill(edit self, area: Int, take value: T) {
  require 0 <= area < @shape.areas()
  spec was_ready = old (@is_sound() and @is_on_schedule())
  tested claim if was_ready { @is_sound() and @is_on_schedule() }
  tested claim if was_ready { @reads_like_after(old self, @shape.cells + area, old value) }
  claim Journal.renew_one.calls.size + Journal.sweep_one.calls.size <= 8

  // Too few stamps are spare only in a table of billions of cells, and a pass can do the job there.
  if area == whole_area and @sweep.can_retire(@entries.size) {
    @retire_all()
    @fills[area] = Fill { stamp: @entries.last_retired(), value }
  } else {
    @fills[area] = Fill { stamp: @entries.stamp_at(@entries.size), value }
    @entries.add_fill(u32(@shape.cells + area))
  }

  @renew_if_due(@may_renew_at)
}

fn Journal.retire_all(edit self) {
  @sweep.retire(@entries.size)
  @entries.retire_all()
  @await_next_pass()
}

fn Journal.renew_if_due(edit self, renew_at: Size) {
  if @is_renewing() or @entries.size >= renew_at {
    @renew_some()
  } else if @sweep.is_due() {
    for _ in 0..pace { @sweep_one() }
  }
}

fn Journal.sweep_one(edit self) {
  holder = @sweep.next_holder()
  if holder < @fills.size {
    @fills[holder].stamp = @entries.renewed(@fills[holder].stamp)
  } else {
    @entries.renew_bucket(holder - @fills.size)
  }
}

fn Journal.is_renewing(self) -> Bool { @cursor > 0 }

fn Journal.renew_some(edit self) {
  spec was_ready = old (@is_sound() and @has_room(pace))
  tested claim if was_ready { @is_sound() and @is_on_schedule() }
  tested claim if was_ready { @reads_like(old self) }
  claim Journal.renew_one.calls.size <= pace

  for _ in 0..min(pace, @entries.size - @cursor) { @renew_one() }

  if @cursor == @entries.size { @wrap_around() }
}

// Leaves only the entries that are in effect.
pub fn Journal.compact(edit self) {
  spec was_ready = old (@is_sound() and @is_on_schedule())
  tested claim if was_ready { @is_sound() and @is_on_schedule() }
  tested claim if was_ready { @reads_like(old self) }

  // A pass that's under way may have kept entries that were hidden afterward.
  if @is_renewing() { @finish_pass() }
  @finish_pass()
}

fn Journal.finish_pass(edit self) {
  spec was_ready = old (@is_sound() and @has_room(0))
  tested claim if was_ready { @is_sound() and @is_on_schedule() }
  tested claim if was_ready { @reads_like(old self) }

  while @cursor < @entries.size {
    decreases @entries.size - @cursor

    @renew_one()
  }

  @wrap_around()
}

fn Journal.renew_one(edit self) {
  spec was_ready = old (@is_sound() and @cursor < @entries.size)
  tested claim if was_ready { @is_sound() and @reads_like(old self) }
  tested claim if was_ready { @most_kept() <= (old self).most_kept() }

  place = @cursor
  slot = @entries.slot(place)
  @cursor += 1
  if slot >= @shape.cells {
    @renew_fill(slot - @shape.cells, place)
  } else if @is_write_in_effect(place) {
    @entries.move_write(place, @kept)
    @kept += 1
  } else {
    @entries.free_write(place)
  }
}

fn Journal.renew_fill(edit self, area: Size, place: u32) {
  if @is_fill_in_effect(area, place) {
    @entries.move_fill(place, @kept)
    @fills[area].stamp = @entries.stamp_at(@kept)
    @kept += 1
  } else if @fills[area].stamp == @entries.stamp_at(place) {
    @fills[area].stamp = @entries.last_retired()
  }
}

fn Journal.wrap_around(edit self) {
  spec was_ready = old (@is_sound() and @cursor == @entries.size and @kept < @must_renew_at)
  tested claim if was_ready { @is_sound() and @is_on_schedule() }
  tested claim if was_ready { @reads_like(old self) }

  @entries.truncate(@kept)
  @await_next_pass()
}

fn Journal.await_next_pass(edit self) {
  @may_renew_at = min(worth_renewing_at(@entries.size), @must_renew_at)
  @kept = 0
  @cursor = 0
}
