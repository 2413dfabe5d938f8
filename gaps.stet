// Finds the gaps between the writes that are in effect, so that a listing can jump over them.
//
// A pass of renewal can't close those gaps, since it has to keep each row's and column's last fill.
// With many of those, passes are also too rare to free hidden or erased writes soon. So the last
// place of a gap links back to its start, and a write links on to the end of the gap that follows:
//
//     .--------------------------v--------------------v
//     write  fill  hidden  fill  write  fill  erased  | write  fill  write
//            ^---------------'          ^--------'    | linked
//
// With those, an erase joins the gaps on either side of its write at once.
//
// A pass links each entry that it keeps, though a journal with no fills drops those links when the
// pass ends. New entries have no links, which keeps writes quick. Once too few of them are in
// effect, a round of tidying takes a few steps for each change. It first goes back along the links,
// and joins the gaps on either side of each write that has been hidden. Then it links the new
// entries. So a round takes time for those and for the writes that the last one found, and none for
// older fills. upkeep.stet says when a round starts.

part of journal

// Where the entries without links start, leaving out those that no listing looks at.
fn Journal.first_unlinked(self) -> u32 { max(@linked, max(@list_from, @cursor)) }

fn Journal.tidy_some(edit self) {
  proved require @is_sound()
  claim never panics
  claim @is_sound()
  claim Journal.join_one.calls.size + Journal.link_one.calls.size <= pace

  for _ in 0..pace {
    invariant @is_sound()

    if @kept < @join_before <= @cursor { @join_before = @kept }
    if @join_before > @list_from {
      @join_one()
    } else if @first_unlinked() < @entries.size {
      @link_one()
    } else {
      @rounds.finish(@entries.size)
      return
    }
  }
}

// Looks at the entry before the gap that ends at `join_before`, which may be an empty gap.
inline fn Journal.join_one(edit self) {
  proved require @is_sound() and @is_in_use(@join_before - 1)
  claim never panics
  claim @is_sound()

  start = @gap_start(@join_before)
  if not @follows_write(start, @join_before) {
    @join_before = if @join_before > @cursor { @kept } else { 0 }
  } else if @is_write_in_effect(start - 1) {
    @join_before = start - 1
    @rounds.count_found_write()
  } else {
    @join_gaps(start - 1, @join_before)
    @passes.count_waste()
  }
}

inline fn Journal.link_one(edit self) {
  proved require @is_sound() and max(@linked, max(@list_from, @cursor)) < @entries.size
  claim never panics
  claim @is_sound()

  place = @first_unlinked()
  is_in_effect = @is_write_in_effect(place)
  @link(place, is_in_effect)
  @linked = place + 1
  if is_in_effect {
    @rounds.count_found_write()
  } else if @entries.slot(place) < @shape.cell_slots {
    @passes.count_waste()
  }
}

inline fn Journal.link(edit self, place: u32, is_in_effect: Bool) {
  proved require place < @links.size < 1 << 32

  if is_in_effect { @links[place] = place + 1 } else { @join_gaps(place, place + 1) }
}

// Lets listings jump over a write that was just erased, and had a link.
inline fn Journal.leave_out(edit self, place: u32) {
  proved require @is_sound() and @is_in_use(place) and not @is_in_effect(place)
  claim never panics
  claim @is_sound()

  // Nothing is proved of a link that leads on, so it only counts if the gap's end leads back.
  end = @links[place]
  if place < end <= @entries.size and @gap_start(end) <= place + 1 { @join_gaps(place, end) }
}

// Makes one gap of the place, the gap before it and the one after it, which stops at `end`.
inline fn Journal.join_gaps(edit self, place: u32, end: u32) {
  proved require place < end <= @links.size

  start = @gap_start(place)
  @links[place] = start
  @links[end - 1] = start
  if @follows_write(start, end) { @links[start - 1] = end }
  if @join_before == place { @join_before = end }
}

// Whether a write comes before this gap, in the same part of the journal, where listings look.
inline fn Journal.follows_write(self, start: u32, end: u32) -> Bool {
  start > @list_from and not (start <= @cursor < end)
}

// No write is in effect from the result up to `end`.
inline fn Journal.gap_start(self, end: u32) -> u32 {
  proved require end <= @links.size

  if end == 0 { 0 } else { min(@links[end - 1], end) }
}

data Span { start: u32, end: u32 }

// A listing steps through a gap that's shorter than this, which is quicker than starting a new
// span.
const least_gap = 16

// Returns spans that have all of the writes in effect from `start` up to `end`, newest first.
fn Journal.spans_to_list(self, start: u32, end: u32) -> List<Span> {
  proved require @can_list(start, end) and @has_link(end - 1)
  claim never panics
  claim @has_spans(result, start, end)

  var spans = List<Span>(), span_end = end, place = end
  while place > start {
    invariant start <= place <= span_end <= end and spans.size <= end - span_end
    invariant @has_spans(spans, span_end, end)
    decreases place

    gap_start = max(@gap_start(place), start)
    if place - gap_start >= least_gap {
      if place < span_end { spans.push(Span { start: place, end: span_end }) }
      (place, span_end) = (gap_start, gap_start)
    } else if place - start >= least_gap and @links[place - least_gap] > place - least_gap {
      // That's a write, so no long gap comes after it.
      place -= least_gap
    } else {
      place -= 1
    }
  }

  if start < span_end { spans.push(Span { start, end: span_end }) }
  spans
}
