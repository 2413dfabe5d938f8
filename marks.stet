// Counts the changes since each of a table's open marks.
//
// Only the newest mark's count goes up, and closing that mark adds what's kept to the one before.
// A count stops at one more than the room, since nothing depends on how far over it is.

import ./pending { Room }

pub type Marks {
  pub readonly room: Room,

  // The changes since the newest mark. With no mark, it's over the room, as for an expired one.
  pub readonly since: u32,
  earlier: List<u32> = [],  // For each mark, what `since` was when it was set.

  // Only for proofs: where each mark is in the table's history.
  pub readonly positions: ProofOnly<List<Position>> = proof_only([]),
}

// How many changes come before a point in a history. It has no limit.
pub spec data Position { changes: Int }

internal fn Marks.new(room: Room) -> Marks { Marks { room, since: u32(room + 1) } }

internal fn Marks.open(self) -> Size { @earlier.size }

internal fn Marks.count_change(edit self) {
  if @since <= @room { @since += 1 }
}

internal fn Marks.add(edit self, now: ProofOnly<Position>) {
  @earlier.push(@since)
  @since = 0
  @positions = proof_only(@positions + [now])
}

// Closes the newest mark, where `kept` of the changes since it are still in place.
internal fn Marks.close(edit self, kept: u32) {
  before = @earlier.pop() else panic("a mark is open")
  @since = u32(min(Int(before) + kept, @room + 1))
  @positions = proof_only(@positions[..max(@positions.size - 1, 0)])
}

// Whether the counts are right, for a history of `now` changes.
pub spec fn Marks.is_sound(self, now: Int) -> Bool {
  @positions.size == @earlier.size
    and @since == @count_before(@positions.size, now)
    and every depth, position in @positions {
      0 <= position.changes <= now
        and @earlier[depth] == @count_before(depth, position.changes)
        and every older in 0..depth { @positions[older].changes <= position.changes }
    }
}

// What `since` is after `now` changes, with only the marks before this depth.
spec fn Marks.count_before(self, depth: Int, now: Int) -> Int {
  require 0 <= depth <= @positions.size

  if depth == 0 { @room + 1 } else { min(now - @positions[depth - 1].changes, @room + 1) }
}
