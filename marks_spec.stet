// The terms that the claims about marks are written in. Marks are named by their depth, which is 0
// for the oldest.

part of marks

// How many changes come before a point in a history. It has no limit.
pub spec data Position { changes: Int }

// A stop is a point in the history that has at least one open mark. `now` is how far the changes
// have been counted.
pub spec data Truth { now: Int, stops: List<Position>, marks: List<TrueMark> }

pub spec data TrueMark { position: Int, stop: Int }

spec fn Truth.with_mark(self, now: Position, is_repeat: Bool) -> Truth {
  stops = if is_repeat { @stops } else { @stops + [now] }
  mark = TrueMark { position: now.changes, stop: stops.size - 1 }
  Truth { now: now.changes, stops, marks: @marks + [mark] }
}

spec fn Truth.without_mark(self, is_repeat: Bool) -> Truth {
  stops = if is_repeat { @stops } else { @stops[..max(@stops.size - 1, 0)] }
  Truth { now: @now, stops, marks: @marks[..max(@marks.size - 1, 0)] }
}

pub spec fn Marks.now(self) -> Int { @truth.now }

pub spec fn Marks.open_count(self) -> Int { @truth.marks.size }

pub spec fn Marks.position(self, depth: Int) -> Int {
  require 0 <= depth < @open_count()

  @truth.marks[depth].position
}

pub spec fn Marks.changes_since(self, depth: Int) -> Int {
  require 0 <= depth < @open_count()

  @now() - @position(depth)
}

pub spec fn Marks.is_good(self, depth: Int) -> Bool {
  require 0 <= depth < @open_count()

  @changes_since(depth) <= @reach
}

// The first `count` marks are where they were.
pub spec fn Marks.has_marks_of(self, before: Marks, count: Int) -> Bool {
  count <= min(@open_count(), before.open_count())
    and every depth in 0..count { @position(depth) == before.position(depth) }
}

// The marks are in order, and the counts are right.
pub spec fn Marks.is_sound(self) -> Bool {
  newest = @open_count() - 1
  @open_count() == @repeats.size
    and 0 <= @now()
    and @since <= @reach <= @room
    and (every depth in 0..@open_count() { 0 <= @position(depth) <= @position(newest) <= @now() })
    and @is_any_good == (newest >= 0 and @is_good(newest))
    and (if @is_any_good { @since == @changes_since(newest) } else { @reach == 0 })
    and @has_true_stops()
}

// Each mark is at its stop, and the last stops are those of the good marks.
spec fn Marks.has_true_stops(self) -> Bool {
  opaque

  (stops, marks) = (@truth.stops, @truth.marks)
  first = stops.size - 1 - @distances.size  // The stop that the first distance is from.
  marks.size == @repeats.size
    and stops.size == (if marks.size == 0 { 0 } else { marks[marks.size - 1].stop + 1 })
    and (every later in 0..stops.size {
      every earlier in 0..later { stops[earlier].changes < stops[later].changes }
    })
    and (every depth, mark in marks {
      0 <= mark.stop < stops.size
        and stops[mark.stop].changes == mark.position
        and mark.stop
          == (if depth == 0 { -1 } else { marks[depth - 1].stop }) + Int(not @repeats[depth])
        and every older in 0..depth { marks[older].stop <= mark.stop }
    })
    and if @is_any_good {
      first >= 0
        and @expired_distances <= @distances.size
        and @reach == @now() - stops[first + @expired_distances].changes
        and every index, distance in @distances {
          distance == stops[first + index + 1].changes - stops[first + index].changes
        }
    } else {
      @distances.size == 0 and @expired_distances == 0
    }
}
