// A table's writes and fills, in the order in which they were made.
//
// Each entry gets the next stamp, and a cell shows the newest entry of the four slots that cover
// it. An erase adds no entry. It blanks the write's, which leaves the newest of the three fills.

part gaps, journal_spec, listing, listing_spec, renewal, upkeep

import ./entries { Entries, cached_buckets, no_slot }
import ./schedules { PassSchedule, RoundSchedule, least_growth }
import ./shape { Shape, only_used_slots_count, slot_of_position, whole_area, within_row }
import ./sweep { Sweep }

pub type Journal<T: Owned> {
  pub readonly shape: Shape,
  fills: List<Fill<T>>,  // For each area, its latest fill.
  entries: Entries<T>,

  // When each kind of upkeep is due, as upkeep.stet explains.
  passes: PassSchedule,
  rounds: RoundSchedule = RoundSchedule.new(),
  sweep: Sweep,

  // How far a pass of renewal has got, as renewal.stet shows. Between passes, both are 0.
  kept: u32 = 0,    // The entries that it has kept are before this place.
  cursor: u32 = 0,  // The next place that it looks at. Those from `kept` up to here are free.

  // These let a listing do less.
  fill_kinds: FillKinds = :no_fills,
  list_from: u32 = 0,         // No write before this place is in effect.
  is_skipping: Bool = false,  // Whether `list_from` may be able to move on.

  // These let it jump over the gaps between writes, as gaps.stet explains. A write's link leads on,
  // to the end of the gap after it. The last place of a gap has one that leads back, to its start.
  links: List<u32>,
  linked: u32 = 0,       // The entries before this place have links, as do those before `kept`.
  join_before: u32 = 0,  // A round of tidying has still to join the gaps before this place.

  // Reads and writes take a shortcut while there are fewer entries than these.
  quick_reads_below: u32 = 0,   // No entry is a fill, and all are early and in the cache.
  quick_writes_below: u32 = 0,  // A new write needs no turn of upkeep.

  // Only for proofs: the place of each slot's latest entry, or `no_place`.
  latest: ProofOnly<List<Int>>,
} where fills.size == shape.areas()

const no_place = -1

// The value is kept here, and not in the fill's entry, so that most reads needn't visit the
// entries.
data Fill<T: Owned> { stamp: u32, value: T }

// What the journal has been given since it was last emptied.
type FillKinds = no_fills | rows_only | any_kind

pub data WrittenCell<T: Owned> { row: Int, column: Int, value: T }

// Tests ask for fewer buckets, so that a small table has chains and late entries too.
internal fn Journal.new<T: Owned + Copy>(
  shape: Shape,
  initial: T,
  least_buckets: Size = cached_buckets,
) -> Journal<T> {
  require least_buckets <= cached_buckets
  claim result.is_ready() and result.shape == shape
  claim every slot in 0..shape.cell_slots {
    identical(result.ground(slot), some(initial)) and not result.shows_write(slot)
  }

  entries = Entries.new(shape.cell_slots, capacity(shape), least_buckets, initial)
  Journal {
    shape,
    fills: List.filled(shape.areas(), Fill { stamp: entries.last_retired(), value: initial }),
    sweep: Sweep.new(
      shape.areas() + entries.bucket_count(),
      u32.max_value() - u32(capacity(shape)),
    ),
    quick_reads_below: quick_read_limit(entries),
    entries,
    passes: PassSchedule.new(must_start_at: (pace - 1) * margin(shape)),
    links: List.filled(capacity(shape), u32(0)),
    latest: proof_only(range_list(0, shape.cell_slots + shape.area_count()).map(_ => no_place)),
  }
}

fn quick_read_limit<T: Owned>(entries: Entries<T>) -> u32 {
  u32(min(short_journal, entries.early_capacity()))
}

internal inline fn Journal.value_at(self, row: Int, column: Int) -> read T {
  require @shape.has_cell(row, column)
  proved require @is_sound()
  claim never panics
  claim identical(some(result), @shown(@shape.slot_of(row, column)))

  slot = @shape.cell_slot(row, column)
  if @entries.size < @quick_reads_below {
    front = @entries.chain_front(slot)
    if front >= @entries.early_capacity() { return @fills[whole_area].value }
    if @entries.slot(front) == slot { return @entries.value(front) }
  }

  fill = @newest_fill(row, column)
  place = @entries.find(slot, fill.end) else return @fills[fill.area].value
  @entries.value(place)
}

// Returns the value of the last fill that covered the cell, even if it has been written since.
internal fn Journal.ground_at(self, row: Int, column: Int) -> read T {
  require @shape.has_cell(row, column)
  proved require @is_sound()
  claim never panics
  claim identical(some(result), @ground(@shape.slot_of(row, column)))

  @fills[@newest_fill(row, column).area].value
}

// Whether the cell has a write that no fill has hidden.
internal fn Journal.is_written(self, row: Int, column: Int) -> Bool {
  require @shape.has_cell(row, column)
  proved require @is_sound()
  claim never panics
  claim result == @shows_write(@shape.slot_of(row, column))

  @entries.find(@shape.cell_slot(row, column), @newest_fill(row, column).end) is not none
}

// A fill hides the writes whose places are below its `end`.
data NewestFill { area: u32, end: Int }

// Returns the last fill that covered the cell.
inline fn Journal.newest_fill(self, row: Int, column: Int) -> NewestFill {
  require @shape.has_cell(row, column)
  proved require @is_sound()
  spec slot = @shape.slot_of(row, column)
  claim never panics
  claim result.area == @covering_area(slot) and max(result.end, 0) == @covered_at(slot) + 1

  newest_line = min(@rank(@shape.row_area(row)), @rank(@shape.column_area(column)))
  newest = min(newest_line, @rank(whole_area))
  NewestFill { area: u32.wrap(newest), end: @end_of(u32(newest >> 32)) }
}

// Packs an area below its age, so that the newest can be picked without a branch. Only retired
// stamps can tie, and then the whole table wins.
fn Journal.rank(self, area: Size) -> u64 {
  require area < @fills.size
  proved require @is_sound()
  claim result == @age_of_fill(area) * (1 << 32) + area

  u64(@fill_age(area)) << 32 | u64(area)
}

fn Journal.fill_age(self, area: Size) -> u32 {
  require area < @fills.size
  proved require @is_sound()
  claim result == @age_of_fill(area)

  @entries.age(@fills[area].stamp)
}

// Returns the place after the entry of this age, which is 0 or less if it was retired.
fn Journal.end_of(self, age: u32) -> Int { Int(@entries.size) + 1 - age }

inline fn Journal.is_write_in_effect(self, place: Size) -> Bool {
  proved require @is_sound() and @is_in_use(place)
  claim never panics
  claim result == @is_in_effect(place)

  slot = @entries.slot(place)
  if slot >= @shape.cell_slots { return false }
  (row, column) = @shape.position(slot)
  place >= @newest_fill(row, column).end
}

// A fill counts until one newer fill covers all of its area.
fn Journal.is_fill_in_effect(self, place: u32) -> Bool {
  proved require @is_sound() and @is_in_use(place)
  spec slot = @entries.slot_at(place)
  claim never panics
  claim result
    == (slot >= @shape.cell_slots and @latest_of(slot) == place >= @fill_place(whole_area))

  if @entries.slot(place) == no_slot { return false }
  area = Size.of(Int(@entries.slot(place)) - @shape.cell_slots) else return false
  @fills[area].stamp == @entries.stamp_at(place) and @fill_age(area) <= @fill_age(whole_area)
}

internal inline fn Journal.write(edit self, row: Int, column: Int, take value: T) {
  require @shape.has_cell(row, column)
  proved require @is_ready()
  claim never panics
  claim @is_ready() and @keeps_order(old self)
  claim @reads_like_after(old self, @shape.slot_of(row, column), old value)
  claim takes_turns(1)

  slot = @shape.cell_slot(row, column)
  if @entries.size < @quick_writes_below and @entries.can_add_early(slot) {
    @append_early_write(slot, value)
  } else {
    @write_with_care(row, column, value)
  }
}

inline fn Journal.append_early_write(edit self, slot: u32, take value: T) {
  require @entries.size < @entries.early_capacity()
  proved require @is_sound() and @shape.is_cell(slot) and not @shows_write(slot)
  proved require @entries.has_way_for(slot)
  claim never panics
  claim @is_sound() and @keeps_order(old self) and @reads_like_after(old self, slot, old value)
  claim @entries.size == old @entries.size + 1

  @latest = proof_only(@latest.with_item_at(slot, @entries.size))
  @entries.add_early_write(slot, value)
}

fn Journal.write_with_care(edit self, row: Int, column: Int, take value: T) {
  require @shape.has_cell(row, column)
  proved require @is_ready()
  claim never panics
  claim @is_ready() and @keeps_order(old self)
  claim @reads_like_after(old self, @shape.slot_of(row, column), old value)

  // A written cell's stamp already beats every fill that covers it, so it needs no newer one.
  slot = @shape.cell_slot(row, column)
  if @entries.size < @quick_reads_below {
    front = @entries.chain_front(slot)
    if front < @entries.early_capacity() and @entries.slot(front) == slot {
      @rewrite(front, value)
      return
    }
  }

  start = if @fill_kinds is :no_fills { 0 } else { @newest_fill(row, column).end }
  if @entries.search(slot, start) is some(place) {
    @rewrite(place, value)
    @after_idle_change()
    return
  }

  @append_write(slot, value)
  @after_new_write()
}

inline fn Journal.rewrite(edit self, place: u32, take value: T) {
  proved require @is_sound() and @is_in_effect(place)
  claim never panics
  claim @is_sound() and @keeps_order(old self)
  claim @reads_like_after(old self, (old @entries).slot_at(place), old value)

  @entries.set_value(place, value)
}

inline fn Journal.append_write(edit self, slot: u32, take value: T) {
  proved require @is_sound() and @entries.size < @entries.place_total()
  proved require @shape.is_cell(slot) and not @shows_write(slot)
  claim never panics
  claim @is_sound() and @keeps_order(old self) and @reads_like_after(old self, slot, old value)
  claim @entries.size == old @entries.size + 1 and @most_kept() <= (old self).most_kept() + 1

  @latest = proof_only(@latest.with_item_at(slot, @entries.size))
  @entries.add_write(slot, value)
}

// Takes away the cell's write, if it has one that's in effect.
internal fn Journal.erase(edit self, row: Int, column: Int) {
  require @shape.has_cell(row, column)
  proved require @is_ready()
  claim never panics
  claim @is_ready() and @keeps_order(old self)
  claim @reads_like_without(old self, @shape.slot_of(row, column))
  claim takes_turns(1)

  place = @entries.find(@shape.cell_slot(row, column), @newest_fill(row, column).end)
    else return @after_idle_change()

  @erase_write(place)
  @after_erase(place)
}

inline fn Journal.erase_write(edit self, place: u32) {
  proved require @is_sound() and @is_in_effect(place)
  spec slot = (old @entries).slot_at(place)
  claim never panics
  claim @is_sound() and @keeps_order(old self) and @reads_like_without(old self, slot)
  claim @entries.size == old @entries.size and @most_kept() <= (old self).most_kept()

  @latest = proof_only(@latest.with_item_at(slot, no_place))
  @entries.erase_write(place)
}

// Puts the value in each cell of the area.
internal fn Journal.fill(edit self, area: Int, take value: T) {
  require 0 <= area < @shape.areas()
  proved require @is_ready()
  claim never panics
  claim @is_ready() and @keeps_order(old self)
  claim @reads_like_after(old self, @shape.cell_slots + area, old value)
  claim takes_turns(1)

  // Too few stamps are spare only in a table of billions of cells, and a pass can do the job there.
  if area == whole_area and @sweep.can_retire(@entries.size) {
    @retire_all(value)
    @after_emptying()
  } else {
    @append_fill(area, value)
    @after_fill()
  }
}

inline fn Journal.append_fill(edit self, area: Int, take value: T) {
  require 0 <= area < @shape.areas()
  proved require @is_sound() and @entries.size < @entries.place_total()
  claim never panics
  claim @is_sound() and @keeps_order(old self)
  claim @reads_like_after(old self, @shape.cell_slots + area, old value)
  claim @entries.size == old @entries.size + 1 and @most_kept() <= (old self).most_kept() + 1

  @latest = proof_only(@latest.with_item_at(@shape.cell_slots + area, @entries.size))
  @fills[area] = Fill { stamp: @entries.stamp_at(@entries.size), value }
  @entries.add_fill(u32(@shape.cell_slots + area))
  @quick_reads_below = 0
  @fill_kinds = if @shape.is_row(area) and @fill_kinds != :any_kind {
    :rows_only
  } else {
    :any_kind
  }

  if area == whole_area { @list_from = @entries.size }
}
