// The terms that the claims about entries are written in, and why a walk reaches a chain's end.

part of entries

// Each lap has a seat of its own in a chain, and there's one more for the leftover.
type Seat = unchained | own | leftover

pub spec fn Entries.is_sound(self) -> Bool {
  opaque

  @is_laid_out() and @is_linked() and @has_true_bits() and @has_late_values()
}

pub spec fn Entries.place_total(self) -> Int { @early.size + @late_slots.size }

pub spec fn Entries.early_total(self) -> Int { @early.size }

pub spec fn Entries.bucket_total(self) -> Int { @buckets.size }

// The lists are large enough for every cell.
spec fn Entries.is_laid_out(self) -> Bool {
  @buckets.size == 1 << @lap_shift
    and @bucket_mask + 1 == @buckets.size
    and @cell_slots <= max_laps * @buckets.size
    and @cell_slots <= no_slot
    and @size <= @place_total() < 1 << 32
    and @seats.size == @early.size
    and @late_values.size == @late_slots.size
    and (@late_slots.is_empty() or @late_places.size == @cell_slots)
}

// Each chain goes through all of its bucket's chained entries, from newer to older, and ends at a
// stamp that's no entry's.
spec fn Entries.is_linked(self) -> Bool {
  (every bucket in 0..@buckets.size { @leads_on(bucket, @head(bucket), @size) })
    and (every place in 0..@early.size {
      if @is_chained(place) {
        @early[place].slot < @cell_slots
          and place <= @head(@bucket_at(place)) < @size
          and @leads_on(@bucket_at(place), @next(place), place)
      }
    })
    and every newer in 0..@early.size {
      every older in 0..newer {
        if @share_a_chain(newer, older) { older <= @next(newer) < newer }
      }
    }
}

// A bucket has the bits of its chain's entries, and no two have the same seat.
spec fn Entries.has_true_bits(self) -> Bool {
  (every place in 0..@early.size {
    if @is_chained(place) {
      bits = @buckets[@bucket_at(place)].bits
      includes(bits, @bits_of(@early[place].slot))
        and if @seats[place] is :leftover { includes(bits, leftover_bit) }
    }
  })
    and every newer in 0..@early.size {
      every older in 0..newer {
        if @share_a_chain(newer, older) and @seats[newer] == @seats[older] {
          @seats[newer] is :own and @early[newer].slot != @early[older].slot
        }
      }
    }
}

spec fn Entries.has_late_values(self) -> Bool {
  every late in 0..@late_slots.size {
    if @early.size + late < @size and @late_slots[late] < @cell_slots {
      late < @late_values.size and @late_values[late] is :stored(_)
    }
  }
}

spec fn Entries.offset_of(self, stamp: u32) -> u32 { stamp -% @base }

spec fn includes(bits: u32, wanted: u32) -> Bool { bits & wanted == wanted }

spec fn Entries.bucket_of(self, slot: u32) -> Int { slot & @bucket_mask }

spec fn Entries.bits_of(self, slot: u32) -> u32 { lap_bits.get(slot >> @lap_shift) else 0 }

spec fn Entries.bucket_at(self, place: Int) -> Int {
  require 0 <= place < @early.size

  @bucket_of(@early[place].slot)
}

spec fn Entries.head(self, bucket: Int) -> Int {
  require 0 <= bucket < @buckets.size

  @offset_of(@buckets[bucket].newest)
}

spec fn Entries.next(self, place: Int) -> Int {
  require 0 <= place < @early.size

  @offset_of(@early[place].older)
}

spec fn Entries.is_chained(self, place: Int) -> Bool {
  0 <= place < @early.size and place < @seats.size and @seats[place] is not :unchained
}

spec fn Entries.is_in_chain(self, bucket: Int, place: Int) -> Bool {
  @is_chained(place) and @bucket_at(place) == bucket
}

spec fn Entries.share_a_chain(self, a: Int, b: Int) -> Bool {
  @is_chained(a) and @is_in_chain(@bucket_at(a), b)
}

// Whether a link to this place ends the chain, or leads to one of its entries that's before `end`.
spec fn Entries.leads_on(self, bucket: Int, place: Int, end: Int) -> Bool {
  place >= @place_total() or (place < end and @is_in_chain(bucket, place))
}

// Whether this place comes next after `newer`, or with none, is the first of the chain. Any place
// beyond the last stands for the chain's end.
spec fn Entries.links_to(self, bucket: Int, newer: u32?, place: Int) -> Bool {
  require 0 <= bucket < @buckets.size

  if newer is some(entry) {
    @is_in_chain(bucket, entry) and min(@next(entry), @place_total()) == min(place, @place_total())
  } else {
    min(@head(bucket), @place_total()) == min(place, @place_total())
  }
}

// The places of a chain's entries that are before `end`.
spec fn Entries.chain_before(self, bucket: Int, end: Int) -> [Int] {
  opaque

  decreases max(end, 0)
  claim every place in result { place < end and @is_in_chain(bucket, place) }
  claim every j in 0..result.size {
    every i in 0..j { result[i] < result[j] }
  }

  if end <= 0 { return [] }
  earlier = @chain_before(bucket, end - 1)
  if @is_in_chain(bucket, end - 1) { earlier + [end - 1] } else { earlier }
}

// How many steps a walk has left when it gets to this place.
spec fn Entries.depth(self, bucket: Int, place: Int) -> Int {
  opaque

  @chain_before(bucket, place + 1).size
}

spec fn Entries.seat_number(self, place: Int) -> Int {
  if @is_chained(place) and @seats[place] is :own {
    @early[place].slot >> @lap_shift
  } else {
    max_laps
  }
}

proof fn lap_and_bucket_give_slot(a: u32, b: u32, shift: Shift, mask: u32) {
  require mask + 1 == 1 << shift, a >> shift == b >> shift, a & mask == b & mask
  claim a == b
}

proof fn chain_is_short<T: Owned>(entries: Entries<T>, bucket: Int, end: Int) {
  require entries.is_laid_out(), entries.is_linked(), entries.has_true_bits()
  claim entries.chain_before(bucket, end).size <= max_chain

  chain = entries.chain_before(bucket, end)

  prove every j in 0..chain.size {
    every i in 0..j {
      entries.seat_number(chain[i]) != entries.seat_number(chain[j])
    }
  } by {
    a = entries.early[chain[i]].slot
    b = entries.early[chain[j]].slot
    if a >> entries.lap_shift == b >> entries.lap_shift {
      lap_and_bucket_give_slot(a, b, entries.lap_shift, entries.bucket_mask)
    }
  }

  pigeonhole_in_range(chain, place => entries.seat_number(place), 0, max_chain)
}

proof fn chain_grows<T: Owned>(entries: Entries<T>, bucket: Int, from: Int, to: Int) {
  require 0 <= from <= to
  decreases to
  claim entries.chain_before(bucket, from).size <= entries.chain_before(bucket, to).size

  if from < to { chain_grows(entries, bucket, from, to - 1) }
}

// No walk of a chain takes more than `max_chain` steps.
proof fn walk_ends<T: Owned>(entries: Entries<T>, bucket: Int, place: Int) {
  require entries.is_laid_out(), entries.is_linked(), entries.has_true_bits()
  claim if entries.is_in_chain(bucket, place) {
    1 <= entries.depth(bucket, place) <= max_chain
      and if entries.next(place) < place {
        entries.depth(bucket, entries.next(place)) < entries.depth(bucket, place)
      }
  }

  if entries.is_in_chain(bucket, place) {
    chain_is_short(entries, bucket, place + 1)
    if entries.next(place) < place { chain_grows(entries, bucket, entries.next(place) + 1, place) }
  }
}

// What a journal sees of its entries.

pub spec fn Entries.slot_at(self, place: Int) -> Int {
  opaque

  if 0 <= place < @early.size {
    @early[place].slot
  } else {
    @late_slots.get(place - @early.size) else no_slot
  }
}

pub spec fn Entries.value_at(self, place: Int) -> T? {
  opaque

  if 0 <= place < @early.size { return some(@early[place].value) }
  late = place - @early.size
  if 0 <= late < @late_values.size and @late_values[late] is :stored(value) { return some(value) }
  none
}

// Whether the place has a write that a search can get to.
pub spec fn Entries.is_findable(self, place: Int) -> Bool {
  opaque

  if place < @early.size { return @is_chained(place) }
  place < @size
    and @slot_at(place) < @cell_slots
    and @late_places.get(@slot_at(place)) is some(last)
    and last == place
}

// Whether this is what a search for the cell may return.
pub spec fn Entries.is_found(self, found: u32?, slot: Int, start: Int) -> Bool {
  if found is some(place) {
    return start <= place < @size and @is_findable(place) and @slot_at(place) == slot
  }

  every place in 0..@size {
    if place >= start and @is_findable(place) { @slot_at(place) != slot }
  }
}

// The place that a stamp was given to, or -1 if it has retired.
pub spec fn Entries.stamped_place(self, stamp: u32) -> Int {
  if @offset_of(stamp) < @place_total() { @offset_of(stamp) } else { -1 }
}

// How many stamps have retired since this one did, counting itself. It's 1 for one that's in use.
pub spec fn Entries.lag(self, stamp: u32) -> Int {
  if @offset_of(stamp) < @place_total() { 1 } else { (1 << 32) - @offset_of(stamp) }
}

pub spec fn Entries.bucket_lag(self, bucket: Int) -> Int {
  opaque

  if 0 <= bucket < @buckets.size { @lag(@buckets[bucket].newest) } else { 1 }
}

// The base is the same, and no bucket has been given an older stamp.
pub spec fn Entries.keeps_stamps(self, before: Entries<T>) -> Bool {
  @base == before.base
    and @place_total() == before.place_total()
    and every bucket in 0..@buckets.size { @bucket_lag(bucket) <= before.bucket_lag(bucket) }
}

pub spec fn Entries.has_entry_of(self, place: Int, before: Entries<T>, from: Int) -> Bool {
  @slot_at(place) == before.slot_at(from) and identical(@value_at(place), before.value_at(from))
}

// The entry is just as it was.
pub spec fn Entries.keeps(self, place: Int, before: Entries<T>) -> Bool {
  @has_entry_of(place, before, place) and @is_findable(place) == before.is_findable(place)
}

// The same, except that it may not be findable any more if it's for this slot.
pub spec fn Entries.keeps_or_drops(self, place: Int, before: Entries<T>, slot: Int) -> Bool {
  @has_entry_of(place, before, place)
    and if @is_findable(place) != before.is_findable(place) {
      before.is_findable(place) and before.slot_at(place) == slot
    }
}

// The entries are as they were, apart from a new write at the end.
pub spec fn Entries.has_new_write(self, before: Entries<T>, slot: Int, value: T) -> Bool {
  @size == before.size + 1
    and @is_findable(before.size)
    and @slot_at(before.size) == slot
    and identical(@value_at(before.size), some(value))
    and every place in 0..before.size { @keeps_or_drops(place, before, slot) }
}

// Only links, seats and bits have changed.
spec fn Entries.has_contents_of(self, before: Entries<T>) -> Bool {
  @early.size == before.early.size and every place in 0..@early.size {
    @early[place].slot == before.early[place].slot
      and identical(@early[place].value, before.early[place].value)
  }
}

// Whether the cell can join its chain, in this seat.
spec fn Entries.is_seat_free(self, slot: u32, seat: Seat) -> Bool {
  require @is_laid_out()

  bucket = @bucket_of(slot)
  if seat is :own {
    every place in 0..@early.size {
      if @is_chained(place) { @early[place].slot != slot }
    }
  } else {
    seat is :leftover
      and @head(bucket) < @size
      and includes(@buckets[bucket].bits, leftover_bit)
      and every place in 0..@early.size {
        if @is_in_chain(bucket, place) { @seats[place] is :own }
      }
  }
}

pub spec fn Entries.has_way_for(self, slot: u32) -> Bool {
  opaque

  @is_laid_out() and (@is_seat_free(slot, :own) or @is_seat_free(slot, :leftover))
}

spec fn Entries.free_seat(self, slot: u32) -> Seat {
  require @is_laid_out()

  if @is_seat_free(slot, :own) { :own } else { :leftover }
}

proof fn bits_are_kept(a: u32, b: u32) {
  claim includes(a | b, b) and includes(a | b, a)
  claim every wanted: u32 {
    if includes(a, wanted) { includes(a | b, wanted) }
  }

  claim every wanted: u32 {
    if includes(a, wanted) and includes(b, wanted) { includes(a & b, wanted) }
  }
}
