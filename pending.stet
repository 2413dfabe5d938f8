// Holds the latest changes to a table, in order, and finds each slot's newest one.
//
// A change joins at the new end, and can leave from either end, so they're kept in a ring. A
// change's index counts from the oldest, and its place is where it is in the ring. The lists start
// as all zeros, and so take no real memory until they're used.

import ./entries { LateValue }

pub const max_room = 1_000_000_000

pub type Room = Int where 0 <= it < max_room

// Stands for an index, where there's no such change. It's before every real one.
pub const no_change = -1

pub type Pending<T: Owned> {
  pub readonly size: u32 = 0,
  oldest: u32 = 0,  // The place of the oldest change.

  // These have an item for each place.
  slots: List<u32>,
  values: List<LateValue<T>>,
  steps_back: List<u32>,  // To the slot's previous change. If it has none, it's past the oldest.

  // For each slot, one more than the place of its newest change, or 0 if it has none.
  newest_places: List<u32>,
}

internal fn Pending.new<T: Owned + Copy>(slot_count: Size, room: Room) -> Pending<T> {
  if room == 0 {
    return Pending { slots: [], values: [], steps_back: [], newest_places: [] }
  }

  Pending {
    slots: List.filled(room, u32(0)),
    values: List<LateValue<T>>.filled(room, :empty),
    steps_back: List.filled(room, u32(0)),
    newest_places: List.filled(slot_count, u32(0)),
  }
}

internal fn Pending.is_full(self) -> Bool { @size == @slots.size }

internal fn Pending.slot(self, index: Int) -> u32 { @slots[@place_of(index)] }

internal fn Pending.value(self, index: Int) -> read T {
  :held(value) = @values[@place_of(index)] else panic("a pending change has a value")
  value
}

// Returns the index of the slot's newest change, or `no_change`.
internal inline fn Pending.newest(self, slot: Int) -> Int {
  place = Int(@newest_places[slot]) - 1
  if place < 0 { no_change } else { @index_of(place) }
}

// Returns the index of the last change before this one that has the same slot, or `no_change`.
internal fn Pending.previous(self, index: Int) -> Int {
  max(index - @steps_back[@place_of(index)], no_change)
}

internal fn Pending.push(edit self, slot: u32, take value: T) {
  place = @place_of(@size)
  @slots[place] = slot
  @values[place] = :held(value)
  @steps_back[place] = u32(@size - @newest(slot))
  @newest_places[slot] = u32(place + 1)
  @size += 1
}

internal fn Pending.drop_newest(edit self) {
  index = Int(@size) - 1
  previous = @previous(index)
  @newest_places[@slot(index)] = if previous < 0 { 0 } else { u32(@place_of(previous) + 1) }
  @values[@place_of(index)] = :empty
  @size -= 1
}

// Removes the oldest change, and returns its slot and its value.
internal fn Pending.take_oldest(edit self) -> (u32, T) {
  place = @oldest
  slot = @slots[place]
  if @newest_places[slot] == place + 1 { @newest_places[slot] = 0 }
  @size -= 1

  // An empty ring starts again, or a few changes at a time would come to touch all of its memory.
  @oldest = if @size == 0 { 0 } else { u32(@place_of(1)) }
  :held(value) = replace(edit @values[place], :empty) else panic("a pending change has a value")
  (slot, value)
}

fn Pending.place_of(self, index: Int) -> Int {
  if @oldest + index < @slots.size { @oldest + index } else { @oldest + index - @slots.size }
}

fn Pending.index_of(self, place: Int) -> Int {
  if place >= @oldest { place - @oldest } else { place + @slots.size - @oldest }
}
