// Stores the latest changes to a table, in order, and finds each slot's newest one and newest
// erase.
//
// A change joins at the new end, and can leave from either end, so they're kept in a ring. A
// change's index counts from the oldest, and its place is where it is in the ring. The lists start
// as all zeros, and so take no real memory until they're used.

import ./entries { LateValue }
import ./history { Change, last_erase_of, last_of }

pub const max_room = 1_000_000_000

pub type Room = Int where 0 <= it < max_room

// Stands for an index, where there's no such change. It's before every real one.
pub const no_change = -1

pub type Pending<T: Owned> {
  pub readonly size: u32 = 0,
  oldest: u32 = 0,  // The place of the oldest change.

  // These have an item for each place.
  slots: List<u32>,
  values: List<LateValue<T>>,  // An erase has none.
  steps_back: List<u32>,  // To the slot's previous change. If it has none, it's past the oldest.

  // The same, to the slot's last erase, which may be this very change. Only the newest `tracked`
  // changes have this, and no earlier one is an erase. So a table that never erases never uses it.
  steps_to_erase: List<u32>,
  tracked: u32 = 0,

  // For each slot, one more than the place of its newest change, or 0 if it has none.
  newest_places: List<u32>,

  // Only for proofs.
  pub readonly changes: ProofOnly<List<Change<T>>> = proof_only([]),
}

// The ring has one place more than the room, since a change joins before the oldest one leaves.
// With no room, it has none.
internal fn Pending.new<T: Owned + Copy>(slot_count: Size, room: Room) -> Pending<T> {
  claim result.is_sound() and result.size == 0
  claim room == 0 or (result.place_total() == room + 1 and result.slot_count() == slot_count)

  if room == 0 {
    return Pending { slots: [], values: [], steps_back: [], steps_to_erase: [], newest_places: [] }
  }

  Pending {
    slots: List.filled(room + 1, u32(0)),
    values: List<LateValue<T>>.filled(room + 1, :empty),
    steps_back: List.filled(room + 1, u32(0)),
    steps_to_erase: List.filled(room + 1, u32(0)),
    newest_places: List.filled(slot_count, u32(0)),
  }
}

internal fn Pending.slot(self, index: Int) -> u32 {
  proved require @is_sound() and 0 <= index < @size
  claim never panics
  claim result == @changes[index].slot and result < @slot_count()

  @slots[@place_of(index)]
}

internal fn Pending.is_erase(self, index: Int) -> Bool {
  proved require @is_sound() and 0 <= index < @size
  claim never panics
  claim result == (@changes[index].value is none)

  @values[@place_of(index)] is not :stored(_)
}

internal fn Pending.value(self, index: Int) -> read T {
  proved require @is_sound() and 0 <= index < @size and @changes[index].value is not none
  claim never panics
  claim identical(some(result), @changes[index].value)

  :stored(value) = @values[@place_of(index)] else panic("a write or a fill has a value")
  value
}

// Returns the index of the slot's newest change, or `no_change`.
internal inline fn Pending.newest(self, slot: Int) -> Int {
  proved require @is_sound() and 0 <= slot < @slot_count()
  claim never panics
  claim result == last_of(@changes, slot)

  place = Int(@newest_places[slot]) - 1
  if place < 0 { no_change } else { @index_of(place) }
}

// Returns the index of the slot's newest erase, or `no_change`.
internal inline fn Pending.newest_erase(self, slot: Int) -> Int {
  proved require @is_sound() and 0 <= slot < @slot_count()
  claim never panics
  claim result == last_erase_of(@changes, slot)

  if @tracked == 0 { return no_change }
  newest = @newest(slot)
  if newest < @size - @tracked { return no_change }
  max(newest - @steps_to_erase[@place_of(newest)], no_change)
}

// Returns the index of the last change before this one that has the same slot, or `no_change`.
internal fn Pending.previous(self, index: Int) -> Int {
  proved require @is_sound() and 0 <= index < @size
  claim never panics
  claim no_change <= result < index
    and if result >= 0 { @changes[result].slot == @changes[index].slot }
  claim every between in result + 1..index { @changes[between].slot != @changes[index].slot }

  max(index - @steps_back[@place_of(index)], no_change)
}

internal fn Pending.push(edit self, slot: u32, take value: T?) {
  proved require @is_sound() and @size < @place_total() and slot < @slot_count()
  claim never panics
  claim @is_sound() and @has_layout_of(old self) and @size == old @size + 1
  claim identical(@changes, old @changes + [Change { slot, value: old value }])

  place = @place_of(@size)
  @steps_back[place] = u32(@size - @newest(slot))
  if value is none or @tracked > 0 {
    @steps_to_erase[place] = if value is none { 0 } else { u32(@size - @newest_erase(slot)) }
    @tracked += 1
  }

  @changes = proof_only(@changes + [Change { slot, value }])
  @slots[place] = slot
  @values[place] = if take value is some(stored) { :stored(stored) } else { :empty }
  @newest_places[slot] = u32(place + 1)
  @size += 1
}

internal fn Pending.drop_newest(edit self) {
  proved require @is_sound() and @size > 0
  claim never panics
  claim @is_sound() and @has_layout_of(old self) and @size == old @size - 1
  claim identical(@changes, (old @changes)[..@size])

  index = Int(@size) - 1
  previous = @previous(index)
  @newest_places[@slot(index)] = if previous < 0 { 0 } else { u32(@place_of(previous) + 1) }
  @values[@place_of(index)] = :empty
  if @tracked > 0 { @tracked -= 1 }
  @size -= 1
  @changes = proof_only(@changes[..index])
}

// Removes the oldest change, and returns its slot and its value.
internal fn Pending.take_oldest(edit self) -> (u32, T?) {
  proved require @is_sound() and @size > 0
  claim never panics
  claim @is_sound() and @has_layout_of(old self) and @size == old @size - 1
  claim identical(@changes, (old @changes)[1..])
  claim result.0 == (old @changes)[0].slot and identical(result.1, (old @changes)[0].value)

  place = @oldest
  slot = @slot(0)
  if @newest_places[slot] == place + 1 { @newest_places[slot] = 0 }
  @size -= 1
  @tracked = min(@tracked, @size)
  @changes = proof_only(@changes[1..])

  // An empty ring starts again, or a few changes at a time would come to touch all of its memory.
  @oldest = if @size == 0 { 0 } else { u32(@place_of(1)) }
  :stored(value) = replace(edit @values[place], :empty) else return (slot, none)
  (slot, some(value))
}

fn Pending.place_of(self, index: Int) -> Int {
  if @oldest + index < @slots.size { @oldest + index } else { @oldest + index - @slots.size }
}

fn Pending.index_of(self, place: Int) -> Int {
  if place >= @oldest { place - @oldest } else { place + @slots.size - @oldest }
}

// The claims above are written in these terms.

pub spec fn Pending.place_total(self) -> Int { @slots.size }

pub spec fn Pending.slot_count(self) -> Int { @newest_places.size }

pub spec fn Pending.has_layout_of(self, before: Pending<T>) -> Bool {
  @place_total() == before.place_total() and @slot_count() == before.slot_count()
}

pub spec fn Pending.is_sound(self) -> Bool {
  @changes.size == @size <= @place_total() <= max_room
    and @oldest < max(@place_total(), 1)
    and @values.size == @place_total()
    and @steps_back.size == @place_total()
    and @steps_to_erase.size == @place_total()
    and @tracked <= @size
    and @holds_changes()
    and @is_linked()
    and @leads_to_erases()
}

spec fn Pending.holds_changes(self) -> Bool {
  opaque

  every index, change in @changes {
    place = @place_at(index)
    0 <= place < min(@slots.size, @values.size)
      and @slots[place] == change.slot < @slot_count()
      and if @values[place] is :stored(value) {
        identical(some(value), change.value)
      } else {
        change.value is none
      }
  }
}

// Each slot leads to its newest change, and each change to the one before it that has its slot.
spec fn Pending.is_linked(self) -> Bool {
  opaque

  (every slot in 0..@slot_count() {
    @newest_places[slot] <= @place_total()
      and @is_last_before(@changes.size, slot, @newest_of(slot))
  })
    and every index, change in @changes { @is_last_before(index, change.slot, @previous_of(index)) }
}

// Each change leads to the last one up to it that erases its slot.
spec fn Pending.leads_to_erases(self) -> Bool {
  opaque

  every index, change in @changes {
    erase = @erase_of(index)
    (erase == no_change or @changes[erase].erases(change.slot))
      and every later in erase + 1..=index { not @changes[later].erases(change.slot) }
  }
}

spec fn Pending.is_last_before(self, end: Int, slot: Int, index: Int) -> Bool {
  require end <= @changes.size

  no_change <= index < end
    and (index == no_change or @changes[index].slot == slot)
    and every later in index + 1..end { @changes[later].slot != slot }
}

spec fn Pending.place_at(self, index: Int) -> Int {
  if @oldest + index < @place_total() { @oldest + index } else { @oldest + index - @place_total() }
}

spec fn Pending.newest_of(self, slot: Int) -> Int {
  require 0 <= slot < @slot_count()

  place = @newest_places[slot] - 1
  if place < 0 {
    no_change
  } else if place >= @oldest {
    place - @oldest
  } else {
    place + @place_total() - @oldest
  }
}

spec fn Pending.previous_of(self, index: Int) -> Int {
  max(index - (@steps_back.get(@place_at(index)) else 0), no_change)
}

spec fn Pending.erase_of(self, index: Int) -> Int {
  if index < @size - @tracked { return no_change }
  max(index - (@steps_to_erase.get(@place_at(index)) else 0), no_change)
}
