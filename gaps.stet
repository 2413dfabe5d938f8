// Finds the gaps between the writes that are in effect, so that a listing can jump over them.
//
// A pass of renewal can't close those gaps, since it has to keep each row's and column's last fill.
// With many of those, passes are also too rare to free hidden writes soon. So a place can have a
// link back to the start of the gap that it's in:
//
//     write  fill  hidden  fill  write  fill  hidden | write  fill  write
//            ^---------------'          ^--------'   | linked
//
// A pass links each entry that it keeps. New entries have no links, which keeps writes quick. Once
// there are enough of them, a round of tidying takes a few steps for each change. It first goes
// back along the links, and joins the gaps on either side of each write that has been hidden. Then
// it links the new entries. So a round takes time for those and for the writes that the last one
// found, and none for older fills. An erased entry is part of a gap, just as a hidden write is.

part of journal

// Links aren't worth having while there's a write in effect for every this many entries.
const entries_per_write = 4

// Where the entries without links start, leaving out those that no listing looks at.
fn Journal.first_unlinked(self) -> u32 { max(@linked, max(@list_from, @cursor)) }

// Starts a round that's due, or puts it off if the new entries are well worth listing as they are.
fn Journal.consider_tidying(edit self) {
  proved require @is_sound()
  claim never panics
  claim @is_sound()

  start = @first_unlinked()
  unlinked = Int(@entries.size) - start
  most_writes = if unlinked >= short_journal {
    // As with a pass, a round that's too long for the cache has to gain much more.
    samples / 16
  } else if @linked > @list_from {
    samples / 2
  } else {
    // Listings don't use links yet, and a pass may well do the job first.
    samples / entries_per_write
  }

  @tidy_at = Int(@entries.size) + least_growth
  if unlinked >= least_growth
      and @count_samples(start, place => @is_write_in_effect(place)) <= most_writes {
    @is_tidying = true
    @join_before = start
  } else {
    @tidy_at += unlinked / 4
  }
}

// Brings the next round forward for an erase, so that it starts before half of the writes that the
// last one found are gone. It can't wait for new entries, since erases add none. A journal with no
// fills doesn't need this, as its passes come often enough.
fn Journal.hasten_tidying(edit self) {
  proved require @is_sound()
  claim never panics
  claim @is_sound()

  @tidy_at = max(@tidy_at - 2, 0)
  if @entries.size >= @tidy_at and not @is_tidying {
    @tidy_at = Int(@entries.size) + least_growth
    @is_tidying = true
    @join_before = @first_unlinked()
  }
}

fn Journal.tidy_some(edit self) {
  proved require @is_sound()
  claim never panics
  claim @is_sound()
  claim Journal.join_one.calls.size + Journal.link_one.calls.size <= pace

  for _ in 0..pace {
    invariant @is_sound()

    if @kept < @join_before <= @cursor { @join_before = @kept }
    if @join_before > @list_from {
      @join_one()
    } else if @first_unlinked() < @entries.size {
      @link_one()
    } else {
      @is_tidying = false
      @tidy_at = max(@tidy_at, Int(@entries.size) + least_growth)
      return
    }
  }
}

// Looks at the entry before the gap that ends at `join_before`, which may be an empty gap.
inline fn Journal.join_one(edit self) {
  proved require @is_sound() and @is_in_use(@join_before - 1)
  claim never panics
  claim @is_sound()

  start = @gap_start(@join_before)
  if start <= @list_from or start <= @cursor < @join_before {
    @join_before = if @join_before > @cursor { @kept } else { 0 }
  } else if @is_write_in_effect(start - 1) {
    @join_before = start - 1
    @tidy_at += 1  // The more writes a round finds, the longer the next one waits.
  } else {
    @gap_starts[@join_before - 1] = min(@gap_start(start), start - 1)
  }
}

inline fn Journal.link_one(edit self) {
  proved require @is_sound() and max(@linked, max(@list_from, @cursor)) < @entries.size
  claim never panics
  claim @is_sound()

  place = @first_unlinked()
  is_in_effect = @is_write_in_effect(place)
  @link(place, is_in_effect)
  @linked = place + 1
  @tidy_at += Int(is_in_effect)
}

inline fn Journal.link(edit self, place: u32, is_in_effect: Bool) {
  proved require place < @gap_starts.size < 1 << 32

  @gap_starts[place] = if is_in_effect { place + 1 } else { @gap_start(place) }
}

// No write is in effect from the result up to `end`.
inline fn Journal.gap_start(self, end: u32) -> u32 {
  proved require end <= @gap_starts.size

  if end == 0 { 0 } else { min(@gap_starts[end - 1], end) }
}

data Span { start: u32, end: u32 }

// A listing steps through a gap that's shorter than this, which is quicker than starting a new
// span.
const least_gap = 16

// Returns spans that have all of the writes in effect from `start` up to `end`, newest first.
fn Journal.spans_to_list(self, start: u32, end: u32) -> List<Span> {
  proved require @can_list(start, end) and @has_link(end - 1)
  claim never panics
  claim @has_spans(result, start, end)

  var spans = List<Span>(), span_end = end, place = end
  while place > start {
    invariant start <= place <= span_end <= end and spans.size <= end - span_end
    invariant @has_spans(spans, span_end, end)
    decreases place

    gap_start = max(@gap_start(place), start)
    if place - gap_start < least_gap {
      place -= 1
    } else {
      if place < span_end { spans.push(Span { start: place, end: span_end }) }
      (place, span_end) = (gap_start, gap_start)
    }
  }

  if start < span_end { spans.push(Span { start, end: span_end }) }
  spans
}
