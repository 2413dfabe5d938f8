// The terms that the claims about a listing are written in.

part of journal

// Whether the list has just the writes that are in effect before `end`, oldest first.
pub spec fn Journal.lists_before(self, end: Int, cells: [WrittenCell<T>]) -> Bool {
  opaque

  cells.size <= end
    and (every cell in cells { @is_current(cell) and @rank_of(cell) < end })
    and (every later in 0..cells.size {
      every earlier in 0..later { @rank_of(cells[earlier]) < @rank_of(cells[later]) }
    })
    and every row in 0..@shape.rows {
      every column in 0..@shape.columns {
        slot = @shape.slot_of(row, column)
        times_listed(cells, row, column) == Int(@shows_write(slot) and @list_rank(slot) < end)
      }
    }
}

pub spec fn times_listed<T: Owned>(cells: [WrittenCell<T>], row: Int, column: Int) -> Int {
  cells.count(cell => cell.row == row and cell.column == column)
}

spec fn Journal.is_current(self, cell: WrittenCell<T>) -> Bool {
  if not @shape.is_inside(cell.row, cell.column) { return false }
  slot = @shape.slot_of(cell.row, cell.column)
  @shows_write(slot) and identical(some(cell.value), @shown(slot))
}

spec fn Journal.rank_of(self, cell: WrittenCell<T>) -> Int {
  if not @shape.is_inside(cell.row, cell.column) { return no_place }
  @list_rank(@shape.slot_of(cell.row, cell.column))
}

spec fn Journal.is_all_hidden(self, start: Int, end: Int) -> Bool {
  every place in start..end { not @is_in_effect(place) }
}

// Whether the list has all that's in effect before `end`, having got as far as `listed_to`.
spec fn Journal.has_listed(self, end: Int, cells: [WrittenCell<T>], listed_to: Int) -> Bool {
  listed_to <= end and @lists_before(listed_to, cells) and @is_all_hidden(listed_to, end)
}

// What a loop over these places may take for granted.
spec fn Journal.can_list(self, start: Int, end: Int) -> Bool {
  @is_sound()
    and @list_from <= start <= end
    and (end <= @kept or @cursor <= start <= end <= @entries.size)
}

// The place after the first `count` that were picked from a block.
spec fn after_picked(places: [u32], count: Int, start: Int) -> Int {
  if 0 < count <= places.size { places[count - 1] + 1 } else { start }
}

// Whether the first `count` places are just those from `start` up to `end` that are in effect.
spec fn Journal.has_picked(self, places: [u32], count: Int, start: Int, end: Int) -> Bool {
  require count <= places.size

  start <= after_picked(places, count, start) <= end
    and @is_all_hidden(after_picked(places, count, start), end)
    and every index in 0..count {
      previous = after_picked(places, index, start)
      previous <= places[index]
        and @is_in_effect(places[index])
        and @is_all_hidden(previous, places[index])
    }
}

// Where the first `count` spans start, as they go back from `end`.
spec fn before_spans(spans: [Span], count: Int, end: Int) -> Int {
  if 0 < count <= spans.size { spans[count - 1].start } else { end }
}

// Whether the spans go back in order from `end` to `start`, and leave out nothing that's in effect.
spec fn Journal.has_spans(self, spans: [Span], start: Int, end: Int) -> Bool {
  start <= before_spans(spans, spans.size, end)
    and @is_all_hidden(start, before_spans(spans, spans.size, end))
    and every index, span in spans {
      next = before_spans(spans, index, end)
      start <= span.start <= span.end <= next <= end and @is_all_hidden(span.end, next)
    }
}

proof fn skip_hidden<T: Owned>(journal: Journal<T>, start: Int, end: Int, cells: [WrittenCell<T>]) {
  require journal.is_sound(), journal.has_listed(end, cells, start)
  claim journal.lists_before(end, cells)
}

proof fn list_one<T: Owned>(
  journal: Journal<T>,
  place: Int,
  cells: [WrittenCell<T>],
  cell: WrittenCell<T>,
) {
  slot = journal.entries.slot_at(place)

  require journal.is_sound(), journal.lists_before(place, cells), journal.is_in_effect(place)
  require cell.row == journal.shape.row_of(slot), cell.column == journal.shape.column_of(slot)
  require identical(some(cell.value), journal.entries.value_at(place))

  claim journal.lists_before(place + 1, cells + [cell])

  slot_of_position(journal.shape, slot)
  unfold journal.lists_before(place, cells)
}
