// Decides which changes stay pending: the newest `marks.reach`, since an undo can take those back.
//
// Any that are older have lost their marks. A listing pays for each, but to settle them all at once
// would take too long. So each new change settles two, and each `keep` as many as it kept.

part of timeline

// One more than a change adds, so that those out of reach are gone within a room's worth.
const settled_per_change = 2

internal inline fn Timeline.mark(edit self) {
  proved require @is_sound() and @has_true_marks()

  @marks.add(proof_only(Position { changes: @history().size() }))
  @uses_pending = true
}

// Makes a change while the timeline `uses_pending`.
internal inline fn Timeline.add_pending(edit self, slot: u32, take value: T?) {
  proved require @is_sound() and @has_true_marks() and @uses_pending
  proved require @can_take(Change { slot, value })

  @marks.count_change()
  if @marks.room == 0 {
    // There's no ring, and every mark has just expired.
    @settle(slot, value)
  } else {
    @push(slot, value)

    // The journal gets its turns from the changes that settle, and this one may never do so.
    if @pending.size == @marks.reach { return @take_idle_turn() }
  }

  @settle_out_of_reach(settled_per_change)
}

// Takes back the changes since the newest mark, which has to be good, and closes it.
internal inline fn Timeline.undo(edit self) {
  proved require @is_sound() and @has_true_marks() and @marks.is_any_good

  // The test saves setting up the loop, when nothing was tried.
  if @marks.since > 0 { @drop_newest(@marks.since) }
  @marks.take_back()
  @close_mark(0)
}

// Closes the newest mark. If it has expired, every pending change came after it.
internal inline fn Timeline.keep(edit self) {
  proved require @is_sound() and @has_true_marks() and @marks.open_count() > 0

  @close_mark(if @marks.is_any_good { @marks.since } else { @pending.size })
}

// `kept` pending changes came after the mark. They stay in reach if an older mark is good.
inline fn Timeline.close_mark(edit self, kept: u32) {
  proved require @is_sound() and @marks.is_sound() and @marks.open_count() > 0

  @marks.close()
  if not @marks.is_any_good { @settle_out_of_reach(kept) }
}

inline fn Timeline.settle_out_of_reach(edit self, most: u32) {
  proved require @is_sound() and @marks.reach <= @pending.size

  @settle_oldest(min(@pending.size - @marks.reach, most))
  @uses_pending = @marks.is_any_good or @pending.size > 0
}

inline fn Timeline.push(edit self, slot: u32, take value: T?) {
  proved require @is_sound() and @can_take(Change { slot, value })
  proved require @pending.size < @pending.place_total()
  claim never panics
  claim @is_sound() and @adds(old self, slot, old value)
  claim @pending.has_layout_of(old @pending) and @pending.size == old @pending.size + 1

  @pending.push(slot, value)
}

inline fn Timeline.take_idle_turn(edit self) {
  proved require @is_sound()
  claim never panics
  claim @is_sound()
  claim takes_turns(1)

  @journal.after_idle_change()
}

fn Timeline.drop_newest(edit self, count: u32) {
  proved require @is_sound() and count <= @pending.size
  claim never panics
  claim @is_sound()
    and @pending.has_layout_of(old @pending)
    and @pending.size == old @pending.size - count
  claim identical(@pending.changes, (old @pending).changes[..@pending.size])
  claim Pending.drop_newest.calls.size <= count

  for done in 0..count {
    invariant @is_sound()
      and @pending.has_layout_of(old @pending)
      and @pending.size == old @pending.size - done
    invariant identical(@pending.changes, (old @pending).changes[..@pending.size])

    @pending.drop_newest()
  }
}

inline fn Timeline.settle_oldest(edit self, count: u32) {
  proved require @is_sound() and count <= @pending.size
  claim never panics
  claim @is_sound()
    and @pending.has_layout_of(old @pending)
    and @pending.size == old @pending.size - count
  claim identical(@history(), (old self).history())
  claim Pending.take_oldest.calls.size <= count and takes_turns(count)

  for done in 0..count {
    invariant @is_sound()
      and @pending.has_layout_of(old @pending)
      and @pending.size == old @pending.size - done

    @settle_one()
  }
}

fn Timeline.settle_one(edit self) {
  proved require @is_sound() and @pending.size > 0
  claim never panics
  claim @is_sound()
    and @pending.has_layout_of(old @pending)
    and @pending.size == old @pending.size - 1
  claim identical(@history(), (old self).history())
  claim takes_turns(1)

  (slot, value) = @pending.take_oldest()
  @settle(slot, value)
}

// Gives the journal a change.
inline fn Timeline.settle(edit self, slot: u32, take value: T?) {
  proved require @is_sound() and @can_take(Change { slot, value })
  claim never panics
  claim @is_sound()
    and identical(@settled(), (old self).settled().then([Change { slot, value: old value }]))
  claim takes_turns(1)

  if slot < @journal.shape.cell_slots {
    (row, column) = @journal.shape.position(slot)
    if take value is some(written) { @write(row, column, written) } else { @erase(row, column) }
  } else {
    @fill(slot - @journal.shape.cell_slots, value else panic("a fill has a value"))
  }
}
