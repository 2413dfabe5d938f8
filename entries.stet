// Stores a journal's entries, each at a numbered place, and finds a cell's latest one. An entry's
// stamp is its place plus a base, counting round in 32 bits. Moving the base past all the entries
// retires their stamps, which empties every chain at once.
//
// A table with a stamp for each cell is far too large for the cache. So the early entries, which
// are all that a sparsely used table has, are found through a small list of buckets instead. The
// slots go round that list in laps, and each bucket has a chain of its cells' entries, newest
// first. Only the late entries use a list with an item for each cell. Until there are any, their
// lists are all zeros, and so take no real memory. README.md says for which values that fails.

part entries_spec

// A bucket has one cell from each lap, and its chain has at most one entry for each, and one left
// over. That limits every walk, whatever the table's size and whichever cells are written.
const max_laps = 155
const max_chain = max_laps + 1

// The early entries are enough for one cell in this many, which makes chains of four or so.
const cells_per_early_entry = 32

// This many buckets still fit in the cache, so a table only has fewer if it has fewer cells.
pub const cached_buckets = 1 << 17

// The slot of an erased entry, which is neither a cell's nor an area's.
pub const no_slot = u32.max_value()

type Shift = Int where 0 <= it < 32

pub type Entries<T: Owned> {
  pub readonly size: u32 = 0,
  base: u32 = 1,  // So a stamp of 0 starts out retired.
  lap_shift: Shift,
  bucket_mask: u32,
  buckets: List<Bucket>,
  early: List<EarlyEntry<T>>,
  late_slots: List<u32>,
  late_values: List<LateValue<T>>,

  // For each cell, the place of its last late entry. It's never cleared, so it only counts if that
  // place still has the cell's slot.
  late_places: List<u32>,

  // These are only for proofs.
  pub readonly cell_slots: ProofOnly<Size>,
  seats: ProofOnly<List<Seat>>,  // For each early place.
} where bucket_mask < buckets.size

// A chain is linked by stamps, and ends at a retired one. `bits` has the `lap_bits` of each cell in
// the chain, so most other cells needn't walk it.
data Bucket { newest: u32, bits: u32 }

data EarlyEntry<T: Owned> { slot: u32, older: u32, value: T }

// An optional may keep its none in a spare tag of T, and then a list of them isn't all zeros. The
// third case gives this a tag of its own, which is zero for `empty`. See test/sparse_memory.sh.
pub type LateValue<T: Owned> = empty | stored(T) | never_used

// Three bits for each lap. They're a Steiner triple system, so no two laps share more than one.
const lap_bits: [u32; max_laps] = copy List.filled_by(max_laps, lap => {
  (second, third) = [(1, 6), (2, 12), (3, 16), (4, 11), (8, 17)][lap / 31]
  u32(1 << (lap % 31) | 1 << ((lap + second) % 31) | 1 << ((lap + third) % 31))
})

// A bucket with this bit may have a leftover: an entry whose cell has a newer one in the chain.
const leftover_bit: u32 = 1 << 31

// `filler` only stands in for values that are yet to be written.
internal fn Entries.new<T: Owned + Copy>(
  cell_slots: Size,
  capacity: Size,
  least_buckets: Size,
  filler: T,
) -> Entries<T> {
  require cell_slots < 1 << 32, least_buckets <= cached_buckets
  proved require capacity < 1 << 32
  claim result.is_sound() and result.size == 0
  claim result.cell_slots == cell_slots and result.place_total() == capacity
  claim every bucket in 0..result.bucket_total() { result.bucket_lag(bucket) == 1 }

  wanted_buckets = max(min(cell_slots, least_buckets), cell_slots.ceil_div(max_laps))
  lap_shift = u32(max(wanted_buckets, 1) - 1).bit_width()
  early_size = min(capacity, max(least_buckets, cell_slots / cells_per_early_entry))
  Entries {
    lap_shift,
    bucket_mask: u32((1 << lap_shift) - 1),
    buckets: List.filled(1 << lap_shift, Bucket { newest: 0, bits: 0 }),
    early: List.filled(early_size, EarlyEntry { slot: 0, older: 0, value: filler }),
    late_slots: List.filled(capacity - early_size, u32(0)),
    late_values: List<LateValue<T>>.filled(capacity - early_size, :empty),
    late_places: List.filled(if early_size < capacity { cell_slots } else { 0 }, u32(0)),
    cell_slots: proof_only(cell_slots),
    seats: proof_only(range_list(0, early_size).map(_ => Seat.unchained)),
  }
}

internal fn Entries.early_capacity(self) -> Size { @early.size }

internal fn Entries.bucket_count(self) -> Size { @buckets.size }

internal fn Entries.stamp_at(self, place: u32) -> u32 { @base +% place }

internal fn Entries.last_retired(self) -> u32 { @base -% 1 }

// The newest entry's age is 1, and a retired stamp's is more than `size`.
internal fn Entries.age(self, stamp: u32) -> u32 { @stamp_at(@size) -% stamp }

// Changes a retired stamp to the one that retired last, and leaves any other as it is.
internal fn Entries.renewed(self, stamp: u32) -> u32 {
  if @place_of(stamp) < @size { stamp } else { @last_retired() }
}

internal fn Entries.renew_bucket(edit self, bucket: Size) {
  proved require @is_sound() and bucket < @bucket_total()
  claim never panics
  claim @is_sound() and @keeps_stamps(old self) and @bucket_lag(bucket) == 1
  claim every place in 0..@size { @keeps(place, old self) }

  @buckets[bucket].newest = @renewed(@buckets[bucket].newest)
}

internal fn Entries.retire_all(edit self) {
  proved require @is_sound()
  proved require every bucket in 0..@bucket_total() {
    @bucket_lag(bucket) + @size + @place_total() <= 1 << 32
  }

  claim @is_sound()
  claim every bucket in 0..@bucket_total() {
    @bucket_lag(bucket) <= (old self).bucket_lag(bucket) + old @size
  }

  @base = @stamp_at(@size)
  @size = 0
  @seats = proof_only(@seats.map(_ => Seat.unchained))
}

internal inline fn Entries.slot(self, place: Size) -> u32 {
  proved require place < @place_total()
  claim never panics
  claim result == @slot_at(place)

  if place < @early.size { @early[place].slot } else { @late_slots[place - @early.size] }
}

internal inline fn Entries.value(self, place: Size) -> read T {
  proved require @is_sound() and place < @size and @slot_at(place) < @cell_slots
  claim never panics
  claim identical(some(result), @value_at(place))

  if place < @early.size { return @early[place].value }
  :stored(value) = @late_values[place - @early.size] else panic("only a write's value is asked for")
  value
}

internal inline fn Entries.set_value(edit self, place: u32, take value: T) {
  proved require @is_sound() and place < @size
  claim never panics
  claim @is_sound() and @keeps_stamps(old self) and identical(@value_at(place), some(old value))
  claim @slot_at(place) == (old self).slot_at(place)
    and @is_findable(place) == (old self).is_findable(place)
  claim every other in 0..@size { other == place or @keeps(other, old self) }

  if place < @early.size {
    @early[place].value = value
  } else {
    @late_values[place - @early.size] = :stored(value)
  }
}

// Visits the place, slot and value of each entry from `start` up to `end` whose slot is a cell's.
internal inline fn Entries.each_write(
  self,
  start: Size,
  end: Size,
  cell_slots: Size,
  visit: fn(Int, u32, T),
) {
  proved require @is_sound() and end <= @size and cell_slots == @cell_slots

  for place in start..min(end, @early.size) {
    if @early[place].slot < cell_slots { visit(place, @early[place].slot, @early[place].value) }
  }

  for place in max(start, @early.size)..end {
    if @slot(place) < cell_slots { visit(place, @slot(place), @value(place)) }
  }
}

// Returns the place of the cell's entry, if it has one at `start` or later.
internal inline fn Entries.find(self, slot: u32, start: Int) -> u32? {
  proved require @is_sound() and slot < @cell_slots
  claim never panics
  claim @is_found(result, slot, start)

  if @size <= @early.size and not has_all(@buckets[slot & @bucket_mask].bits, @cell_bits(slot)) {
    return none
  }

  @search(slot, start)
}

// The same as `find`, for a caller that's already off the usual path.
internal fn Entries.search(self, slot: u32, start: Int) -> u32? {
  proved require @is_sound() and slot < @cell_slots
  claim never panics
  claim @is_found(result, slot, start)

  if @size > @early.size {
    place = @late_places[slot]
    if max(start, @early.size) <= place < @size and @slot(place) == slot { return place }
  }

  bucket = @buckets[slot & @bucket_mask]
  if not has_all(bucket.bits, @cell_bits(slot)) { return none }

  var place = @place_of(bucket.newest)
  spec index = @bucket_of(slot)
  proof walk_ends(self, index, place)
  for step in 0..max_chain {
    invariant @leads_on(index, place, @size)
    invariant if place < @early.size { 1 <= @depth(index, place) <= max_chain - step }
    invariant every passed in 0..@early.size {
      if @is_in_chain(index, passed) and @early[passed].slot == slot {
        passed <= place < @early.size
      }
    }

    proof walk_ends(self, index, place)
    if not (start <= place < @early.size) { break }
    if @early[place].slot == slot { return place }
    place = @place_of(@early[place].older)
  }

  none
}

// Returns the place of the first entry in the cell's chain, which may be another cell's. If the
// chain is empty, that's beyond the early entries. An optional would slow the quickest calls down.
internal inline fn Entries.chain_front(self, slot: u32) -> u32 {
  proved require @is_sound() and @size <= @early_total()
  claim if result < @early_total() {
    result < @size and @is_findable(result)
  } else {
    @is_found(none, slot, 0)
  }

  @place_of(@buckets[slot & @bucket_mask].newest)
}

internal inline fn Entries.can_add_early(self, slot: u32) -> Bool {
  proved require @is_sound() and slot < @cell_slots
  claim never panics
  claim if result {
    @size < @early.size and @has_way_for(slot) and @is_found(none, slot, 0)
  }

  @size < @early.size and @lacks_bits(slot)
}

// Whether the bits alone show that the cell has no early entry.
inline fn Entries.lacks_bits(self, slot: u32) -> Bool {
  proved require @is_sound() and slot < @cell_slots
  claim never panics
  claim if result { @is_seat_free(slot, :own) } else { @head(@bucket_of(slot)) < @size }

  not has_all(@current_bits(@buckets[slot & @bucket_mask]), @cell_bits(slot))
}

// The cell's earlier entry, if it has one, can't be found after this.
internal inline fn Entries.add_write(edit self, slot: u32, take value: T) {
  proved require @is_sound() and slot < @cell_slots and @size < @place_total()
  claim never panics
  claim @is_sound() and @keeps_stamps(old self) and @has_new_write(old self, slot, old value)

  if @size < @early.size {
    if not @lacks_bits(slot) { @make_way_for(slot) }
    @add_early_write(slot, value)
  } else {
    @late_slots[@size - @early.size] = slot
    @late_values[@size - @early.size] = :stored(value)
    @late_places[slot] = @size
    @size += 1
  }
}

// The same, where `can_add_early` allows it.
internal inline fn Entries.add_early_write(edit self, slot: u32, take value: T) {
  require @size < @early.size
  proved require @is_sound() and slot < @cell_slots and @has_way_for(slot)
  claim never panics
  claim @is_sound() and @keeps_stamps(old self) and @has_new_write(old self, slot, old value)

  place = @size
  @chain(slot, place)
  @early[place].value = value
  @size = place + 1

  // The proof is much quicker in parts.
  proof {
    prove @is_laid_out()
    prove @is_linked()
    prove @has_true_bits()
  }
}

internal fn Entries.add_fill(edit self, slot: u32) {
  proved require @is_sound() and slot >= @cell_slots and @size < @place_total()
  claim never panics
  claim @is_sound() and @keeps_stamps(old self)
  claim @slot_at(old @size) == slot and not @is_findable(old @size)
  claim every place in 0..old @size { @keeps(place, old self) }

  @set_slot(@size, slot)
  @size += 1
}

// Moves a fill's entry back to a free place.
internal fn Entries.move_fill(edit self, from: u32, to: u32) {
  proved require @is_sound() and to <= from < @size
  proved require @slot_at(from) >= @cell_slots and not @is_findable(to)
  claim never panics
  claim @is_sound() and @keeps_stamps(old self)
  claim @slot_at(to) == (old self).slot_at(from) and not @is_findable(to)
  claim every place in 0..@size { place == to or @keeps(place, old self) }

  @set_slot(to, @slot(from))
}

// Moves a write's entry back to a free place. Every place between the two has to be free too.
internal fn Entries.move_write(edit self, from: u32, to: u32) {
  proved require @is_sound() and to <= from < @size and @is_findable(from)
  proved require every place in Int(to)..from { not @is_findable(place) }
  claim never panics
  claim @is_sound() and @keeps_stamps(old self)
  claim @has_entry_of(to, old self, from)
    and @is_findable(to)
    and (from == to or not @is_findable(from))
  claim every place in 0..@size {
    place == from or place == to or @keeps_or_drops(place, old self, (old self).slot_at(from))
  }

  if from == to { return }

  slot = @slot(from)
  if from < @early.size {
    @move_early_write(slot, from, to)
  } else if to < @early.size {
    // The pass may have kept an older entry of this cell, which a fill has hidden since.
    if not @lacks_bits(slot) { @make_way_for(slot) }
    @make_write_early(slot, from, to)
  } else {
    @set_slot(from, no_slot)
    @set_slot(to, slot)
    @late_values.swap(from - @early.size, to - @early.size)
    @late_places[slot] = to
  }
}

// Frees the place of a write's entry.
internal fn Entries.free_write(edit self, place: u32) {
  proved require @is_sound() and place < @size and @slot_at(place) < @cell_slots
  claim never panics
  claim @is_sound() and @keeps_stamps(old self) and not @is_findable(place)
  claim every other in 0..place { @keeps_or_drops(other, old self, (old self).slot_at(place)) }
  claim every other in place + 1..@size { @keeps(other, old self) }

  if place < @early.size { @unchain(@slot(place), place) } else { @set_slot(place, no_slot) }
}

// Leaves an erased entry in place of a write's, which searches and listings pass over.
internal fn Entries.erase_write(edit self, place: u32) {
  proved require @is_sound() and place < @size and @slot_at(place) < @cell_slots
  claim never panics
  claim @is_sound() and @keeps_stamps(old self)
  claim @slot_at(place) == no_slot and not @is_findable(place)
  claim every other in 0..@size {
    other == place or @keeps_or_drops(other, old self, (old self).slot_at(place))
  }

  @free_write(place)
  @set_slot(place, no_slot)
}

// Drops the places from `size` on, which all have to be free.
internal fn Entries.truncate(edit self, size: u32) {
  proved require @is_sound() and size <= @size
  proved require every place in Int(size)..@size { not @is_findable(place) }
  claim @is_sound() and @keeps_stamps(old self)
  claim every place in 0..size { @keeps(place, old self) }

  @size = size
}

fn Entries.set_slot(edit self, place: u32, slot: u32) {
  if place < @early.size {
    @early[place].slot = slot
  } else {
    @late_slots[place - @early.size] = slot
  }
}

// A retired stamp gives a place that's beyond the capacity, as long as it's renewed in time.
fn Entries.place_of(self, stamp: u32) -> u32 { stamp -% @base }

// A bucket whose chain was retired still has that chain's bits.
fn Entries.current_bits(self, bucket: Bucket) -> u32 {
  bucket.bits & (0 -% u32(@place_of(bucket.newest) < @size))
}

fn Entries.cell_bits(self, slot: u32) -> u32 {
  proved require slot < max_laps * (1 << @lap_shift)
  claim result == @bits_of(slot)

  lap_bits[slot >> @lap_shift]
}

fn has_all(bits: u32, wanted: u32) -> Bool { bits & wanted == wanted }

// Puts an entry at the front of its bucket's chain.
inline fn Entries.chain(edit self, slot: u32, place: u32) {
  proved require @is_laid_out() and place < @early.size and slot < @cell_slots

  spec seat = @free_seat(slot)
  bucket = @buckets[slot & @bucket_mask]

  // The entries that are already in the chain keep their bits.
  proof bits_are_kept(@current_bits(bucket), @bits_of(slot))
  @early[place].slot = slot
  @early[place].older = bucket.newest
  @buckets[slot & @bucket_mask] = Bucket {
    newest: @stamp_at(place),
    bits: @current_bits(bucket) | @cell_bits(slot),
  }

  @seats = proof_only(@seats.with_item_at(place, seat))
}

// Keeps a chain within its limit, when the cell that's about to join it may be in it already.
// That's rare, and a walk misses the cache, so the first time in each bucket is let off.
fn Entries.make_way_for(edit self, slot: u32) {
  proved require @is_sound() and slot < @cell_slots and @head(@bucket_of(slot)) < @size
  claim never panics
  claim @is_sound()
    and @keeps_stamps(old self)
    and @has_contents_of(old self)
    and @has_way_for(slot)
  claim every place in 0..@early.size {
    if @is_chained(place) != (old self).is_chained(place) {
      (old self).is_chained(place) and @early[place].slot == slot
    }
  }

  if has_all(@buckets[slot & @bucket_mask].bits, leftover_bit) {
    @unchain(slot, @size)
  } else {
    proof bits_are_kept(@buckets[slot & @bucket_mask].bits, leftover_bit)
    @buckets[slot & @bucket_mask].bits |= leftover_bit
  }
}

// Takes the cell's entries out of its chain, apart from any whose place is after `last`.
fn Entries.unchain(edit self, slot: u32, last: u32) {
  proved require @is_sound() and slot < @cell_slots
  claim never panics
  claim @is_sound() and @keeps_stamps(old self) and @has_contents_of(old self)
  claim every place in 0..@early.size {
    @is_chained(place)
      == ((old self).is_chained(place) and not (@early[place].slot == slot and place <= last))
  }

  var place = @place_of(@buckets[slot & @bucket_mask].newest), newer: u32? = none, bits: u32 = 0
  spec bucket = @bucket_of(slot)
  for step in 0..max_chain {
    invariant @links_to(bucket, newer, place)
    invariant (old self).leads_on(bucket, place, @size)
    invariant if place < @early.size { 1 <= (old self).depth(bucket, place) <= max_chain - step }
    invariant every other in 0..@early.size {
      if not (old self).is_in_chain(bucket, other) {
        @is_chained(other) == (old self).is_chained(other)
      } else if other <= place < @early.size {
        @is_chained(other) and @next(other) == (old self).next(other)
      } else if @early[other].slot == slot and other <= last {
        not @is_chained(other)
      } else {
        @is_chained(other) and newer is not none and includes(bits, @bits_of(@early[other].slot))
      }
    }

    if place >= @early.size { break }
    next = @place_of(@early[place].older)
    proof walk_ends(old self, bucket, place)
    if @early[place].slot == slot and place <= last {
      @unlink(slot, newer, place)
    } else {
      proof bits_are_kept(bits, @bits_of(@early[place].slot))
      bits |= @cell_bits(@early[place].slot)
      newer = place
    }

    place = next
  }

  proof bits_are_kept(bits, leftover_bit)
  if newer is not none { bits |= leftover_bit }
  @narrow_bits(slot, bits)
}

// Takes one entry out of its chain, where it comes after `newer`.
inline fn Entries.unlink(edit self, slot: u32, newer: u32?, place: u32) {
  spec bucket = (old self).bucket_of(slot)
  proved require @is_sound() and @is_in_chain(bucket, place) and @links_to(bucket, newer, place)
  claim never panics
  claim @is_sound() and @keeps_stamps(old self) and @has_contents_of(old self)
  claim @links_to(bucket, newer, (old self).next(place))
  claim every other in 0..@early.size {
    @is_chained(other) == ((old self).is_chained(other) and other != place)
      and if other < place { @next(other) == (old self).next(other) }
  }

  // No sweep reaches the entries, so a stamp that goes back to its bucket has to be renewed here.
  @set_link_after(slot, newer, @renewed(@early[place].older))
  @seats = proof_only(@seats.with_item_at(place, :unchained))
}

// Clears a bucket's bits, apart from those that its chain still needs.
inline fn Entries.narrow_bits(edit self, slot: u32, needed: u32) {
  proved require @is_sound()
  proved require every place in 0..@early.size {
    if @is_in_chain(@bucket_of(slot), place) {
      includes(needed, @bits_of(@early[place].slot)) and includes(needed, leftover_bit)
    }
  }

  claim @is_sound() and @keeps_stamps(old self)

  proof bits_are_kept(@buckets[slot & @bucket_mask].bits, needed)
  @buckets[slot & @bucket_mask].bits &= needed
}

inline fn Entries.make_write_early(edit self, slot: u32, from: u32, to: u32) {
  proved require @is_sound() and to < @early.size <= from < @size
  proved require @slot_at(from) == slot < @cell_slots and @has_way_for(slot)
  proved require every place in Int(to)..@early.size { not @is_chained(place) }
  claim never panics
  claim @is_sound() and @keeps_stamps(old self)
  claim @has_entry_of(to, old self, from) and @is_findable(to) and not @is_findable(from)
  claim every place in 0..@size { place == from or place == to or @keeps(place, old self) }

  @late_slots[from - @early.size] = no_slot
  :stored(value) = edit @late_values[from - @early.size] else panic("a write has a value")
  swap(edit value, edit @early[to].value)
  @chain(slot, to)
}

// Moves an early entry, and mends the one link to it.
fn Entries.move_early_write(edit self, slot: u32, from: u32, to: u32) {
  proved require @is_sound() and to < from and @is_chained(from) and @early[from].slot == slot
  proved require every place in Int(to)..from { not @is_chained(place) }
  claim never panics
  claim @is_sound() and @keeps_stamps(old self)
  claim @has_entry_of(to, old self, from) and @is_findable(to) and not @is_findable(from)
  claim every place in 0..@size { place == from or place == to or @keeps(place, old self) }

  var place = @place_of(@buckets[slot & @bucket_mask].newest), newer: u32? = none
  spec bucket = @bucket_of(slot)
  proof walk_ends(self, bucket, place)
  for step in 0..max_chain {
    invariant place >= from and @is_in_chain(bucket, place)
    invariant 1 <= @depth(bucket, place) <= max_chain - step
    invariant @links_to(bucket, newer, place)

    if place == from { break }
    newer = place
    place = @place_of(@early[place].older)
  }

  @early.swap(from, to)
  @set_link_after(slot, newer, @stamp_at(to))
  @seats = proof_only(@seats.with_item_at(to, @seats[from]).with_item_at(from, :unchained))
}

// Sets the link that leads on from an entry, or with none, from the start of the slot's chain.
inline fn Entries.set_link_after(edit self, slot: u32, entry: u32?, stamp: u32) {
  if entry is some(place) {
    @early[place].older = stamp
  } else {
    @buckets[slot & @bucket_mask].newest = stamp
  }
}
