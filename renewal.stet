// Renews the stamps, a few at a time, before they run out.
//
// The journal has a fixed size. Before it fills up, a pass of renewal goes through it from oldest
// to newest, a few entries for each change. The pass moves each entry that's still in effect to the
// lowest free stamp, and takes the stamp away from each slot whose entry is hidden. No entry ever
// moves past another, so stamps compare correctly even in the middle of a pass.
//
//     0         kept       cursor                size
//     | renewed | free     | not yet renewed     | free     |
//
// When the cursor reaches the end, the stamps wrap around: new ones carry on from `kept`.
//
// A fill of the whole table hides every entry, so it needs no pass: it empties the journal, and
// retires its stamps. sweep.stet says how those are renewed.

part of journal

// How many stamps a pass or a sweep looks at for each change.
const pace = 8

// A pass waits until the journal has grown to this many times what the last one kept, and by at
// least `least_growth` entries. Waiting until it's nearly full would be correct too, but a short
// journal stays in the cache, and is quick to list.
const growth_factor = 2
const least_growth = 64

// A journal of fewer entries than this is cheap to renew, since it's all in the cache.
const short_journal = 1 << 15

// How many entries are sampled to judge whether a pass would free enough.
const samples = 32

// The most entries that can be added during one pass. A pass gains `pace - 1` entries on each, so
// it finishes in time if it starts by `pace - 1` margins. It keeps at most one entry for each slot
// and those that were added meanwhile, and this size makes that few enough for the next pass. The
// extra 2 is for the pass's last turn, which may be a short one.
fn margin(shape: Shape) -> Int { (shape.used_slots() + 2).ceil_div(pace - 2) }

fn capacity(shape: Shape) -> Int { pace * margin(shape) }

fn worth_renewing_at(kept: Size) -> Int { growth_factor * kept + least_growth }

// Empties the journal, and leaves the value in every cell.
fn Journal.retire_all(edit self, take value: T) {
  proved require @is_sound() and @sweep.has_stamps_for(@entries.size)
  claim never panics
  claim @is_sound() and @entries.size == 0
  claim every slot in 0..@shape.cell_slots {
    identical(@ground(slot), some(old value)) and not @shows_write(slot)
  }

  @sweep.retire(@entries.size)
  @entries.retire_all()
  @latest = proof_only(@latest.map(_ => no_place))
  @fills[whole_area] = Fill { stamp: @entries.last_retired(), value }
  @fill_kinds = :no_fills
  @list_from = 0
  @linked = 0
  @blanks = 0
  @waste = 0
  @hiding = :nothing
  @is_tidying = false
  @quick_reads_below = quick_read_limit(@entries)
  @await_next_pass()
}

// Whether about half of the entries are known to be erased or hidden. Then a pass needs no sample,
// and doesn't wait for the journal to grow.
fn Journal.is_wasteful(self) -> Bool { @waste > (Int(@entries.size) + least_growth) / 2 }

// Puts off a pass that's due, if it would free too little to be worth its time.
fn Journal.reconsider_pass(edit self) {
  proved require @is_sound() and @cursor == 0 and @entries.size > 0
  claim never panics
  claim 1 <= @may_renew_at <= @must_renew_at

  // A pass that starts by this size ends before it needs any late entries, which are slow.
  crowded_at = @entries.early_capacity() / pace * (pace - 1)
  size = Int(@entries.size)
  is_worthwhile = if size >= crowded_at {
    @samples_in_effect(0) <= samples / 2
  } else if size < short_journal {
    // Here the only gain is a quicker listing.
    @samples_in_effect(min(@list_from, size - 1)) <= samples / 2
  } else {
    @samples_in_effect(0) <= samples / 16
  }

  if is_worthwhile { return }

  @may_renew_at = min(size + size / 4 + least_growth, @must_renew_at)
  if size < crowded_at { @may_renew_at = min(@may_renew_at, crowded_at) }
}

fn Journal.samples_in_effect(self, start: Size) -> Int {
  proved require @is_sound() and @cursor == 0 and start < @entries.size
  claim never panics

  @count_samples(start, place => @is_write_in_effect(place) or @is_fill_in_effect(place))
}

// Tries the test on places that are spread evenly from `start` to the journal's end.
inline fn Journal.count_samples(self, start: Size, test: fn(u32) -> Bool) -> Int {
  proved require start < @entries.size

  var count = 0
  for sample in 0..samples {
    place = u32(start + (@entries.size - start) * (2 * sample + 1) / (2 * samples))
    count += Int(test(place))
  }

  count
}

fn Journal.renew_if_due(edit self, renew_at: Size) {
  proved require @is_sound() and @can_catch_up() and renew_at <= @must_renew_at
  claim never panics
  claim @is_ready() and @reads_like(old self) and @keeps_order(old self)
  claim Entries.renew_bucket.calls.size <= pace

  if @is_round_due() { @consider_tidying() }
  if @is_renewing() or @entries.size >= renew_at or @is_wasteful() {
    if not @is_renewing() { @waste = 0 }
    @renew_some()
  } else if @sweep.is_due() {
    for _ in 0..pace {
      invariant @is_sound() and @reads_like(old self)

      @sweep_one()
    }
  }

  if @is_skipping { @skip_some_hidden() }
  if @is_tidying { @tidy_some() }

  is_busy = @is_renewing() or @is_wasteful() or @is_skipping or @is_tidying or @sweep.is_due()
  @quick_writes_below = if is_busy { 0 } else { u32(@must_renew_at - 1) }
  if @hiding is not :nothing { @quick_writes_below = min(@quick_writes_below, @tidy_at) }
}

fn Journal.sweep_one(edit self) {
  proved require @is_sound()
  claim never panics
  claim @is_sound() and @reads_like(old self)

  holder = @sweep.next_holder()
  if holder < @fills.size {
    @fills[holder].stamp = @entries.renewed(@fills[holder].stamp)
  } else {
    @entries.renew_bucket(holder - @fills.size)
  }
}

fn Journal.is_renewing(self) -> Bool { @cursor > 0 }

fn Journal.renew_some(edit self) {
  proved require @is_sound() and @can_catch_up()
  claim never panics
  claim @is_sound() and @is_on_schedule() and @reads_like(old self) and @keeps_order(old self)
  claim Journal.renew_one.calls.size <= pace

  proof keeps_one_for_each_slot(self)
  for done in 0..min(pace, @entries.size - @cursor) {
    invariant @cursor == old @cursor + done and @most_kept() <= (old self).most_kept()

    @renew_one()
  }

  if @cursor == @entries.size { @wrap_around() }
}

// Leaves only the entries that are in effect.
internal fn Journal.compact(edit self) {
  proved require @is_ready()
  claim never panics
  claim @is_ready() and @reads_like(old self) and @keeps_order(old self)

  // A pass that's under way may have kept entries that were hidden afterward.
  if @is_renewing() { @finish_pass() }
  @finish_pass()
  @waste = 0
}

fn Journal.finish_pass(edit self) {
  proved require @is_sound() and @is_on_schedule()
  claim never panics
  claim @is_sound() and @is_on_schedule() and @cursor == 0
  claim @reads_like(old self) and @keeps_order(old self)

  proof keeps_one_for_each_slot(self)
  while @cursor < @entries.size {
    invariant @is_sound() and @reads_like(old self) and @keeps_order(old self)
    invariant @most_kept() < @must_renew_at
    decreases @entries.size - @cursor

    @renew_one()
  }

  @wrap_around()
}

fn Journal.renew_one(edit self) {
  proved require @is_sound() and @cursor < @entries.size
  claim never panics
  claim @is_sound() and @reads_like(old self) and @keeps_order(old self)
  claim @cursor == old @cursor + 1 and @most_kept() <= (old self).most_kept()

  slot = @entries.slot(@cursor)
  if slot == no_slot {
    @free_erased()
  } else if slot >= @shape.cell_slots {
    if @is_fill_in_effect(@cursor) { @keep_fill(slot) } else { @free_fill(slot) }
  } else {
    if @is_write_in_effect(@cursor) { @keep_write(slot) } else { @free_write(slot) }
  }
}

inline fn Journal.keep_write(edit self, slot: u32) {
  proved require @is_sound() and @cursor < @entries.size and @entries.slot_at(@cursor) == slot
  proved require @is_in_effect(@cursor)
  claim never panics
  claim @is_sound() and @reads_like(old self) and @keeps_order(old self)
  claim @cursor == old @cursor + 1 and @most_kept() <= (old self).most_kept()

  @entries.move_write(@cursor, @kept)
  @link(@kept, true)
  @pass_over(slot, @kept)
  @kept += 1

  // The proof is much quicker in parts.
  proof {
    prove @tracks_latest()
    prove @has_true_links()
  }
}

inline fn Journal.free_write(edit self, slot: u32) {
  proved require @is_sound() and @cursor < @entries.size and @entries.slot_at(@cursor) == slot
  proved require slot < @shape.cell_slots and not @is_in_effect(@cursor)
  claim never panics
  claim @is_sound() and @reads_like(old self) and @keeps_order(old self)
  claim @cursor == old @cursor + 1 and @most_kept() <= (old self).most_kept()

  @entries.free_write(@cursor)
  @pass_over(slot, no_place)
}

inline fn Journal.keep_fill(edit self, slot: u32) {
  proved require @is_sound() and @cursor < @entries.size and @entries.slot_at(@cursor) == slot
  proved require slot >= @shape.cell_slots and @latest_of(slot) == @cursor
  claim never panics
  claim @is_sound() and @reads_like(old self) and @keeps_order(old self)
  claim @cursor == old @cursor + 1 and @most_kept() <= (old self).most_kept()

  @entries.move_fill(@cursor, @kept)
  @fills[slot - @shape.cell_slots].stamp = @entries.stamp_at(@kept)
  @pass_over(slot, @kept)
  @kept += 1
  @link(@kept - 1, false)

  // The proof is much quicker in parts.
  proof {
    prove @tracks_latest()
    prove @has_true_links()
  }
}

inline fn Journal.free_fill(edit self, slot: u32) {
  proved require @is_sound() and @cursor < @entries.size and @entries.slot_at(@cursor) == slot
  proved require @shape.cell_slots <= slot < no_slot
  proved require @latest_of(slot) != @cursor or @cursor < @fill_place(whole_area)
  claim never panics
  claim @is_sound() and @reads_like(old self) and @keeps_order(old self)
  claim @cursor == old @cursor + 1 and @most_kept() <= (old self).most_kept()

  area = slot - @shape.cell_slots
  if @fills[area].stamp == @entries.stamp_at(@cursor) {
    @fills[area].stamp = @entries.last_retired()
  }

  @pass_over(slot, no_place)
}

inline fn Journal.free_erased(edit self) {
  proved require @is_sound() and @cursor < @entries.size and @entries.slot_at(@cursor) == no_slot
  claim never panics
  claim @is_sound() and @reads_like(old self) and @keeps_order(old self)
  claim @cursor == old @cursor + 1 and @most_kept() <= (old self).most_kept()

  @advance_cursor()
}

// Moves the cursor past the slot's entry, which has gone to a new place or to none.
inline fn Journal.pass_over(edit self, slot: u32, new_place: Int) {
  proved require slot < @latest.size and @cursor < @entries.size

  proof count_after_renewal(@latest, slot, @cursor, new_place)
  @latest = proof_only(renewed_places(@latest, slot, @cursor, new_place))
  @advance_cursor()
}

inline fn Journal.advance_cursor(edit self) {
  proved require @cursor < @entries.size

  if @list_from == @cursor { @list_from = @kept }
  @cursor += 1
}

fn Journal.wrap_around(edit self) {
  proved require @is_sound() and @cursor == @entries.size and @kept < @must_renew_at
  claim never panics
  claim @is_sound() and @is_on_schedule() and @cursor == 0 and @reads_like(old self)

  @entries.truncate(@kept)
  @list_from = min(@list_from, @kept)

  // With no fills, passes come often enough, and erases are quicker without links.
  (@linked, @blanks) = if @fill_kinds is :no_fills { (u32(0), @waste) } else { (@kept, u32(0)) }
  @await_next_pass()
}

fn Journal.await_next_pass(edit self) {
  @may_renew_at = min(worth_renewing_at(@entries.size), @must_renew_at)
  @kept = 0
  @cursor = 0
  @tidy_at = @entries.size.saturating_add(least_growth)
  @join_before = min(@join_before, @entries.size)
}
