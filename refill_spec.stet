// The terms that only the package's own claims about a table use. Users have claim_terms.stet.

part of refill

// Whether the change has had one turn of upkeep at most, or two if a mark was open.
spec fn limits_upkeep(open_marks: Int) -> Bool {
  does_upkeep(if open_marks == 0 { 1 } else { 2 })
}

// Each turn may also settle one pending change.
spec fn does_upkeep(turns: Int) -> Bool { takes_turns(turns) and moves_at_most(turns) }

// Whether the call has taken back or settled at most this many pending changes.
spec fn moves_at_most(count: Int) -> Bool {
  Pending.drop_newest.calls.size + Pending.take_oldest.calls.size <= count
}

// Every change that hasn't been undone, starting with a fill of the initial value. All that
// the table shows depends only on this.
internal spec fn Table.history(self) -> History<T> { @timeline.history() }

internal spec fn Table.has_history_of(self, other: Table<T>) -> Bool {
  identical(@history(), other.history())
}

internal spec fn Table.room(self) -> Int { @timeline.marks.room }

// Marks are named by their depth, which is 0 for the oldest.
internal spec fn Table.mark_position(self, depth: Int) -> Int {
  require 0 <= depth < @open_marks()

  @timeline.marks.position(depth)
}

internal spec fn Table.changes_since(self, depth: Int) -> Int {
  require 0 <= depth < @open_marks()

  @history().size() - @mark_position(depth)
}

internal spec fn Table.history_at(self, depth: Int) -> History<T> {
  require 0 <= depth < @open_marks()

  @history().between(0, @mark_position(depth))
}

internal spec fn Table.history_since(self, depth: Int) -> History<T> {
  require 0 <= depth < @open_marks()

  @history().between(@mark_position(depth), @history().size())
}

internal spec fn Table.is_expired(self, depth: Int) -> Bool {
  require 0 <= depth < @open_marks()

  @changes_since(depth) > @timeline.pending.size
}

// The first `count` marks are where they were, and none has expired or stopped being expired.
internal spec fn Table.keeps_marks_of(self, before: Table<T>, count: Int) -> Bool {
  @room() == before.room()
    and count <= min(@open_marks(), before.open_marks())
    and every depth in 0..count {
      @mark_position(depth) == before.mark_position(depth)
        and @is_expired(depth) == before.is_expired(depth)
    }
}

internal spec fn Table.closes_mark_of(self, before: Table<T>) -> Bool {
  @open_marks() == max(before.open_marks() - 1, 0) and @keeps_marks_of(before, @open_marks())
}

// The history has one more change, and a mark expires if that makes more since it than the room.
internal spec fn Table.records(self, before: Table<T>, slot: Int, value: T?) -> Bool {
  identical(@history(), before.history().then([Change { slot, value }]))
    and @room() == before.room()
    and @open_marks() == before.open_marks()
    and every depth in 0..@open_marks() {
      @mark_position(depth) == before.mark_position(depth)
        and @is_expired(depth) == (before.is_expired(depth) or @changes_since(depth) > @room())
    }
}

// These two don't call `Table.shape`, which is ordinary code. journal_spec.stet says why.
internal spec fn Table.slot_of(self, row: Int, column: Int) -> Int {
  @history().shape.slot_of(row, column)
}

internal spec fn Table.area_slot(self, area: Int) -> Int { @history().shape.cell_slots + area }
