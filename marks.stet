// Counts the changes since each of a table's open marks.
//
// Only the newest mark's count goes up, and closing that mark adds what's kept to the one before.
// A count stops at one more than the room, since nothing depends on how far over it is.

import ./pending { Room }

pub type Marks {
  pub readonly room: Room,

  // The changes since the newest mark. With no mark, it's over the room, as for an expired one.
  pub readonly since: u32,
  earlier: List<u32> = [],  // For each mark, what `since` was when it was set.
}

internal fn Marks.new(room: Room) -> Marks { Marks { room, since: u32(room + 1) } }

internal fn Marks.open(self) -> Size { @earlier.size }

internal fn Marks.count_change(edit self) {
  if @since <= @room { @since += 1 }
}

internal fn Marks.add(edit self) {
  @earlier.push(@since)
  @since = 0
}

// Closes the newest mark, where `kept` of the changes since it are still in place.
internal fn Marks.close(edit self, kept: u32) {
  before = @earlier.pop() else panic("a mark is open")
  @since = u32(min(Int(before) + kept, @room + 1))
}
