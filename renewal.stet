// Renews the stamps, a few at a time, before they run out.
//
// The journal has a fixed size. Before it fills up, a pass of renewal goes through it from oldest
// to newest, a few entries for each change. The pass moves each entry that's still in effect to the
// lowest free stamp, and takes the stamp away from each slot whose entry is hidden. No entry ever
// moves past another, so stamps compare correctly even in the middle of a pass.
//
//     0         kept       cursor                size
//     | renewed | free     | not yet renewed     | free     |
//
// When the cursor reaches the end, the stamps wrap around: new ones carry on from `kept`.
//
// A fill of the whole table hides every entry, so it needs no pass: it empties the journal, and
// retires its stamps. sweep.stet says how those are renewed.

part of journal

// The most entries that can be added during one pass. A pass gains `pace - 1` entries on each, so
// it finishes in time if it starts by `pace - 1` margins. It keeps at most one entry for each slot
// and those that were added meanwhile, and this size makes that few enough for the next pass. The
// extra 2 is for the pass's last turn, which may be a short one.
fn margin(shape: Shape) -> Int { (shape.used_slots() + 2).ceil_div(pace - 2) }

fn capacity(shape: Shape) -> Int { pace * margin(shape) }

// Empties the journal, and leaves the value in every cell.
fn Journal.retire_all(edit self, take value: T) {
  proved require @is_sound() and @sweep.has_stamps_for(@entries.size)
  claim never panics
  claim @is_sound() and @entries.size == 0
  claim every slot in 0..@shape.cell_slots {
    identical(@ground(slot), some(old value)) and not @shows_write(slot)
  }

  @sweep.retire(@entries.size)
  @entries.retire_all()
  @latest = proof_only(@latest.map(_ => no_place))
  @fills[whole_area] = Fill { stamp: @entries.last_retired(), value }
  @fill_kinds = :no_fills
  @list_from = 0
  @linked = 0
  @join_before = 0
  @kept = 0
  @cursor = 0
  @quick_reads_below = quick_read_limit(@entries)
}

inline fn Journal.sweep_some(edit self) {
  proved require @is_sound()
  claim never panics
  claim @is_sound() and @reads_like(old self)
  claim Journal.sweep_one.calls.size <= pace and Entries.renew_bucket.calls.size <= pace

  for _ in 0..pace { @sweep_one() }
}

fn Journal.sweep_one(edit self) {
  proved require @is_sound()
  claim never panics
  claim @is_sound() and @reads_like(old self)

  holder = @sweep.next_holder()
  if holder < @fills.size {
    @fills[holder].stamp = @entries.renewed(@fills[holder].stamp)
  } else {
    @entries.renew_bucket(holder - @fills.size)
  }
}

fn Journal.is_renewing(self) -> Bool { @cursor > 0 }

fn Journal.renew_some(edit self) {
  proved require @is_sound() and @can_catch_up()
  claim never panics
  claim @is_sound() and @is_on_schedule() and @reads_like(old self) and @keeps_order(old self)
  claim Journal.renew_one.calls.size <= pace

  proof keeps_one_for_each_slot(self)
  for done in 0..min(pace, @entries.size - @cursor) {
    invariant @cursor == old @cursor + done and @most_kept() <= (old self).most_kept()

    @renew_one()
  }

  if @cursor == @entries.size { @wrap_around() }
}

// Leaves only the entries that are in effect.
internal fn Journal.compact(edit self) {
  proved require @is_ready()
  claim never panics
  claim @is_ready() and @reads_like(old self) and @keeps_order(old self)

  // A pass that's under way may have kept entries that were hidden afterward.
  if @is_renewing() { @finish_pass() }
  @finish_pass()
  @passes.forget_waste()
}

fn Journal.finish_pass(edit self) {
  proved require @is_sound() and @is_on_schedule()
  claim never panics
  claim @is_sound() and @is_on_schedule() and @cursor == 0
  claim @reads_like(old self) and @keeps_order(old self)

  proof keeps_one_for_each_slot(self)
  while @cursor < @entries.size {
    invariant @is_sound() and @reads_like(old self) and @keeps_order(old self)
    invariant @most_kept() < @passes.must_start_at
    decreases @entries.size - @cursor

    @renew_one()
  }

  @wrap_around()
}

fn Journal.renew_one(edit self) {
  proved require @is_sound() and @cursor < @entries.size
  claim never panics
  claim @is_sound() and @reads_like(old self) and @keeps_order(old self)
  claim @cursor == old @cursor + 1 and @most_kept() <= (old self).most_kept()

  slot = @entries.slot(@cursor)
  if slot == no_slot {
    @free_erased()
  } else if slot >= @shape.cell_slots {
    if @is_fill_in_effect(@cursor) { @keep_fill(slot) } else { @free_fill(slot) }
  } else {
    if @is_write_in_effect(@cursor) { @keep_write(slot) } else { @free_write(slot) }
  }
}

inline fn Journal.keep_write(edit self, slot: u32) {
  proved require @is_sound() and @cursor < @entries.size and @entries.slot_at(@cursor) == slot
  proved require @is_in_effect(@cursor)
  claim never panics
  claim @is_sound() and @reads_like(old self) and @keeps_order(old self)
  claim @cursor == old @cursor + 1 and @most_kept() <= (old self).most_kept()

  @entries.move_write(@cursor, @kept)
  @link(@kept, true)
  @pass_over(slot, @kept)
  @kept += 1

  // The proof is much quicker in parts.
  proof {
    prove @tracks_latest()
    prove @has_true_links()
  }
}

inline fn Journal.free_write(edit self, slot: u32) {
  proved require @is_sound() and @cursor < @entries.size and @entries.slot_at(@cursor) == slot
  proved require slot < @shape.cell_slots and not @is_in_effect(@cursor)
  claim never panics
  claim @is_sound() and @reads_like(old self) and @keeps_order(old self)
  claim @cursor == old @cursor + 1 and @most_kept() <= (old self).most_kept()

  @entries.free_write(@cursor)
  @pass_over(slot, no_place)
}

inline fn Journal.keep_fill(edit self, slot: u32) {
  proved require @is_sound() and @cursor < @entries.size and @entries.slot_at(@cursor) == slot
  proved require slot >= @shape.cell_slots and @latest_of(slot) == @cursor
  claim never panics
  claim @is_sound() and @reads_like(old self) and @keeps_order(old self)
  claim @cursor == old @cursor + 1 and @most_kept() <= (old self).most_kept()

  @entries.move_fill(@cursor, @kept)
  @fills[slot - @shape.cell_slots].stamp = @entries.stamp_at(@kept)
  @pass_over(slot, @kept)
  @kept += 1
  @link(@kept - 1, false)

  // The proof is much quicker in parts.
  proof {
    prove @tracks_latest()
    prove @has_true_links()
  }
}

inline fn Journal.free_fill(edit self, slot: u32) {
  proved require @is_sound() and @cursor < @entries.size and @entries.slot_at(@cursor) == slot
  proved require @shape.cell_slots <= slot < no_slot
  proved require @latest_of(slot) != @cursor or @cursor < @fill_place(whole_area)
  claim never panics
  claim @is_sound() and @reads_like(old self) and @keeps_order(old self)
  claim @cursor == old @cursor + 1 and @most_kept() <= (old self).most_kept()

  area = slot - @shape.cell_slots
  if @fills[area].stamp == @entries.stamp_at(@cursor) {
    @fills[area].stamp = @entries.last_retired()
  }

  @pass_over(slot, no_place)
}

inline fn Journal.free_erased(edit self) {
  proved require @is_sound() and @cursor < @entries.size and @entries.slot_at(@cursor) == no_slot
  claim never panics
  claim @is_sound() and @reads_like(old self) and @keeps_order(old self)
  claim @cursor == old @cursor + 1 and @most_kept() <= (old self).most_kept()

  @advance_cursor()
}

// Moves the cursor past the slot's entry, which has gone to a new place or to none.
inline fn Journal.pass_over(edit self, slot: u32, new_place: Int) {
  proved require slot < @latest.size and @cursor < @entries.size

  proof count_after_renewal(@latest, slot, @cursor, new_place)
  @latest = proof_only(renewed_places(@latest, slot, @cursor, new_place))
  @advance_cursor()
}

inline fn Journal.advance_cursor(edit self) {
  proved require @cursor < @entries.size

  if @list_from == @cursor { @list_from = @kept }
  @cursor += 1
}

fn Journal.wrap_around(edit self) {
  proved require @is_sound() and @cursor == @entries.size and @kept < @passes.must_start_at
  claim never panics
  claim @is_sound() and @is_on_schedule() and @cursor == 0 and @reads_like(old self)

  @entries.truncate(@kept)
  @list_from = min(@list_from, @kept)
  @join_before = min(@join_before, @kept)
  @passes.finish(@kept)

  // With no fills, passes come often enough, and erases are quicker without links. So the links are
  // dropped, and the waste that came during the pass, which is all erases, is left without them.
  drops_links = @fill_kinds is :no_fills
  @linked = if drops_links { 0 } else { @kept }
  @rounds.follow_pass(@kept, unlinked_erases: if drops_links { @passes.waste } else { 0 })
  @kept = 0
  @cursor = 0
}
