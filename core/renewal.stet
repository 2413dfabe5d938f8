// Renews the stamps, a few at a time, before they run out.
//
// The journal has a fixed size. Before it fills up, a pass of renewal goes through it from oldest
// to newest, a few entries for each one that's added. The pass moves each entry that's still in
// effect to the lowest free stamp, and takes the stamp away from each slot whose entry is hidden.
// No entry ever moves past another, so stamps compare correctly even in the middle of a pass.
//
//     0         kept       cursor                size
//     | renewed | free     | waiting for renewal | free     |
//
// When the cursor reaches the end, the stamps wrap around: new ones carry on from `kept`.
//
// A fill of the whole table hides every entry, so it needs no pass: it empties the journal, and
// retires its stamps. sweep.stet says how those are renewed.

part of journal

// How many stamps a pass or a sweep looks at for each change.
const pace = 8

// A pass waits until the journal has grown to this many times what the last one kept, and by at
// least `least_growth` entries. Waiting until it's nearly full would be correct too, but a short
// journal stays in the cache, and is quick to list.
const growth_factor = 2
const least_growth = 64

// A journal of fewer entries than this is cheap to renew, since it's all in the cache.
const short_journal = 1 << 15

// How many entries are sampled to judge whether a pass would free enough.
const samples = 32

// The most entries that can be added during one pass. A pass gains `pace - 1` entries on each, so
// it finishes in time if it starts by `pace - 1` margins. It keeps at most one entry for each slot
// and those that were added meanwhile, and this size makes that few enough for the next pass. The
// extra 2 is for the pass's last turn, which may be a short one.
fn margin(shape: Shape) -> Int { (shape.used_slots() + 2).ceil_div(pace - 2) }

fn capacity(shape: Shape) -> Int { pace * margin(shape) }

fn worth_renewing_at(kept: Size) -> Int { growth_factor * kept + least_growth }

fn Journal.retire_all(edit self) {
  @sweep.retire(@entries.size)
  @entries.retire_all()
  @fill_kinds = :no_fills
  @list_from = 0
  @quick_reads_below = quick_read_limit(@entries)
  @await_next_pass()
}

// Puts off a pass that's due, if it would free too little to be worth its time.
fn Journal.reconsider_pass(edit self) {
  // A pass that starts by this size ends before it needs any late entries, which are slow.
  crowded_at = @entries.early_capacity() / pace * (pace - 1)
  size = Int(@entries.size)
  is_worthwhile = if size >= crowded_at {
    @samples_in_effect(0) <= samples / 2
  } else if size < short_journal {
    // Here the only gain is a quicker listing.
    @samples_in_effect(min(@list_from, size - 1)) <= samples / 2
  } else {
    @samples_in_effect(0) <= samples / 16
  }

  if is_worthwhile { return }

  @may_renew_at = min(size + size / 4 + least_growth, @must_renew_at)
  if size < crowded_at { @may_renew_at = min(@may_renew_at, crowded_at) }
}

fn Journal.samples_in_effect(self, start: Size) -> Int {
  var count = 0
  for sample in 0..samples {
    place = u32(start + (@entries.size - start) * (2 * sample + 1) / (2 * samples))
    count += Int(@is_write_in_effect(place) or @is_fill_in_effect(place))
  }

  count
}

fn Journal.renew_if_due(edit self, renew_at: Size) {
  if @is_renewing() or @entries.size >= renew_at {
    @renew_some()
  } else if @sweep.is_due() {
    for _ in 0..pace { @sweep_one() }
  }

  if @is_skipping { @skip_some_hidden() }

  is_busy = @is_renewing() or @is_skipping or @sweep.is_due()
  @quick_writes_below = if is_busy { 0 } else { u32(@must_renew_at - 1) }
}

fn Journal.sweep_one(edit self) {
  holder = @sweep.next_holder()
  if holder < @fills.size {
    @fills[holder].stamp = @entries.renewed(@fills[holder].stamp)
  } else {
    @entries.renew_bucket(holder - @fills.size)
  }
}

fn Journal.is_renewing(self) -> Bool { @cursor > 0 }

fn Journal.renew_some(edit self) {
  spec was_ready = old (@is_sound() and @has_room(pace))
  tested claim if was_ready { @is_sound() and @is_on_schedule() }
  tested claim if was_ready { @reads_like(old self) }
  claim Journal.renew_one.calls.size <= pace

  for _ in 0..min(pace, @entries.size - @cursor) { @renew_one() }

  if @cursor == @entries.size { @wrap_around() }
}

// Leaves only the entries that are in effect.
pub fn Journal.compact(edit self) {
  spec was_ready = old @is_ready()
  tested claim if was_ready { @is_ready() }
  tested claim if was_ready { @reads_like(old self) }

  // A pass that's under way may have kept entries that were hidden afterward.
  if @is_renewing() { @finish_pass() }
  @finish_pass()
}

fn Journal.finish_pass(edit self) {
  spec was_ready = old (@is_sound() and @has_room(0))
  tested claim if was_ready { @is_sound() and @is_on_schedule() }
  tested claim if was_ready { @reads_like(old self) }

  while @cursor < @entries.size {
    decreases @entries.size - @cursor

    @renew_one()
  }

  @wrap_around()
}

fn Journal.renew_one(edit self) {
  spec was_ready = old (@is_sound() and @cursor < @entries.size)
  tested claim if was_ready { @is_sound() and @reads_like(old self) }
  tested claim if was_ready { @most_kept() <= (old self).most_kept() }

  place = @cursor
  slot = @entries.slot(place)
  @cursor += 1
  if place == @list_from { @list_from = @kept }
  if slot >= @shape.cell_slots {
    @renew_fill(slot - @shape.cell_slots, place)
  } else if @is_write_in_effect(place) {
    @entries.move_write(place, @kept)
    @kept += 1
  } else {
    @entries.free_write(place)
  }
}

fn Journal.renew_fill(edit self, area: Size, place: u32) {
  if @is_fill_in_effect(place) {
    @entries.move_fill(place, @kept)
    @fills[area].stamp = @entries.stamp_at(@kept)
    @kept += 1
  } else if @fills[area].stamp == @entries.stamp_at(place) {
    @fills[area].stamp = @entries.last_retired()
  }
}

fn Journal.wrap_around(edit self) {
  spec was_ready = old (@is_sound() and @cursor == @entries.size and @kept < @must_renew_at)
  tested claim if was_ready { @is_sound() and @is_on_schedule() }
  tested claim if was_ready { @reads_like(old self) }

  @entries.truncate(@kept)
  @list_from = min(@list_from, @kept)
  @await_next_pass()
}

fn Journal.await_next_pass(edit self) {
  @may_renew_at = min(worth_renewing_at(@entries.size), @must_renew_at)
  @kept = 0
  @cursor = 0
}
