// Keeps a table's open marks, and works out how many of the newest changes an undo can reach.
//
//     expired   good          good, good           good
//        |        |               |                  |
//     . . . . . . . . . . . . . . . . . . . . . . . . . . . . . now
//                 |---distance----|-----distance-----|--since--|
//                 |-------------------reach--------------------|
//
// Marks expire oldest first, and then nothing is counted for them. Those that are at the same
// change share a distance, so that any number of them can expire in one step.

part marks_spec

import ./pending { Room }

pub type Marks {
  pub readonly room: Room,
  repeats: List<Bool> = [],  // For each open mark, whether the one before it is at the same change.

  // These are about the good marks. With none, the counts are 0.
  pub readonly is_any_good: Bool = false,  // If so, the newest is.
  pub readonly since: u32 = 0,             // The changes since the newest.
  pub readonly reach: u32 = 0,             // The changes since the oldest.

  // The changes from each mark to the next, leaving out any 0. The first few have expired.
  distances: List<u32> = [],
  expired_distances: Size = 0,

  // Only for proofs.
  pub readonly truth: ProofOnly<Truth>,
}

internal fn Marks.new(room: Room) -> Marks {
  claim result.is_sound() and result.room == room and result.now() == 0
  claim result.open_count() == 0

  Marks { room, truth: proof_only(Truth { now: 0, stops: [], marks: [] }) }
}

internal fn Marks.open(self) -> Size { @repeats.size }

// Changes needn't be counted while no mark is good, so `now` may have moved on meanwhile.
internal inline fn Marks.add(edit self, now: ProofOnly<Position>) {
  proved require @is_sound() and now.changes >= @now() and if @is_any_good { now.changes == @now() }
  claim never panics
  claim @is_sound() and @open_count() == (old self).open_count() + 1
  claim @has_marks_of(old self, (old self).open_count())
  claim @now() == now.changes and @changes_since((old self).open_count()) == 0
  claim @reach == old @reach

  is_repeat = @is_any_good and @since == 0
  @truth = proof_only(@truth.with_mark(now, is_repeat))
  @repeats.push(is_repeat)
  if @since > 0 { @distances.push(@since) }
  @since = 0
  @is_any_good = true
}

// Counts one more change, which expires the oldest good marks if it's too many for the room.
internal inline fn Marks.count_change(edit self) {
  proved require @is_sound()
  claim never panics
  claim @is_sound() and @open_count() == (old self).open_count()
  claim @has_marks_of(old self, @open_count()) and @now() == (old self).now() + 1
  claim @reach <= old @reach + 1
  claim every depth in 0..@open_count() {
    @is_good(depth) == ((old self).is_good(depth) and @changes_since(depth) <= @room)
  }

  @truth = proof_only(Truth { ..@truth, now: @truth.now + 1 })
  if not @is_any_good { return }

  if @reach < @room {
    @since += 1
    @reach += 1
  } else if @distances.get(@expired_distances) is some(distance) {
    @since += 1
    @reach -= distance - 1
    @expired_distances += 1
  } else {
    @stop_counting()
  }
}

// Stops counting the changes since the newest mark, which have been undone.
internal inline fn Marks.take_back(edit self) {
  proved require @is_sound() and @is_any_good
  claim never panics
  claim @is_sound() and @open_count() == (old self).open_count()
  claim @has_marks_of(old self, @open_count()) and @now() == (old self).now() - old @since
  claim @reach == old @reach - old @since and @since == 0

  @truth = proof_only(Truth { ..@truth, now: @truth.now - @since })
  @reach -= @since
  @since = 0
}

// Closes the newest mark. The changes since it still count for older ones.
internal inline fn Marks.close(edit self) {
  proved require @is_sound() and @open_count() > 0
  claim never panics
  claim @is_sound() and @open_count() == (old self).open_count() - 1
  claim @has_marks_of(old self, @open_count()) and @now() == (old self).now()
  claim @reach <= old @reach
  claim every depth in 0..@open_count() { @is_good(depth) == (old self).is_good(depth) }

  is_repeat = @repeats.pop() else panic("a mark is open")
  @truth = proof_only(@truth.without_mark(is_repeat))
  if is_repeat { return }

  if @distances.size > @expired_distances and @distances.pop() is some(distance) {
    @since += distance
  } else {
    @stop_counting()
  }
}

inline fn Marks.stop_counting(edit self) {
  @is_any_good = false
  @since = 0
  @reach = 0
  @distances.clear()
  @expired_distances = 0
}
