// Lists the writes that are still in effect.

part of journal

// The most cells that are reserved for a list whose size isn't known yet.
const guessed_size = 2048

const block_size = 256

internal fn Journal.written_cells<T: Owned + Copy>(self) -> List<WrittenCell<T>> {
  proved require @is_sound()
  claim never panics
  claim @lists_before(@entries.size, result)

  most = Int(@entries.size) - @list_from
  reserved = if @fill_kinds is :no_fills { most } else { min(most, guessed_size) }
  var cells = List<WrittenCell<T>>()
  cells.reserve_exact(reserved)
  unrenewed = max(@list_from, @cursor)
  if @list_from < @kept { @list_around_gaps(@list_from, @kept, edit cells) }
  if unrenewed < @linked { @list_around_gaps(unrenewed, @linked, edit cells) }
  @list_between(@first_unlinked(), @entries.size, edit cells)
  shrink_if_half_empty(edit cells, reserved)
  cells
}

// Callers may keep their lists, so one that didn't use half of what was reserved for it gives the
// rest back. A list that outgrew that has at most doubled.
internal inline fn shrink_if_half_empty<T: Owned>(edit cells: List<WrittenCell<T>>, reserved: Int) {
  if reserved > 2 * cells.size { cells.shrink_to_fit() }
}

fn Journal.list_around_gaps<T: Owned + Copy>(
  self,
  start: u32,
  end: u32,
  edit cells: List<WrittenCell<T>>,
) {
  proved require @can_list(start, end) and @has_link(end - 1) and @lists_before(start, cells)
  claim never panics
  claim @lists_before(end, cells)

  spans = @spans_to_list(start, end)
  for index, span in reverse spans {
    invariant @lists_before(before_spans(spans, index, end), cells)

    @list_between(span.start, span.end, edit cells)
  }
}

fn Journal.list_between<T: Owned + Copy>(
  self,
  start: u32,
  end: u32,
  edit cells: List<WrittenCell<T>>,
) {
  proved require @can_list(start, end) and @lists_before(start, cells)
  claim never panics
  claim @lists_before(end, cells)

  match @fill_kinds {
    :no_fills => @list_every_write(start, end, edit cells)
    :rows_only => @list_by_runs(start, end, edit cells)
    :any_kind => @list_by_blocks(start, end, edit cells)
  }
}

fn Journal.list_every_write<T: Owned + Copy>(
  self,
  start: u32,
  end: u32,
  edit cells: List<WrittenCell<T>>,
) {
  proved require @can_list(start, end) and @lists_before(start, cells) and @fill_kinds is :no_fills
  claim never panics
  claim @lists_before(end, cells)

  spec var listed_to = Int(start)
  @entries.each_write(start, end, @shape.cell_slots, (place, slot, value) => {
    invariant @has_listed(min(place, end), cells, listed_to)

    (row, column) = @shape.position(slot)
    cell = WrittenCell { row, column, value }
    proof skip_hidden(self, listed_to, place, cells)
    proof list_one(self, place, cells, cell)
    cells.push(cell)
    spec listed_to = place + 1
  })
}

// With no column fills, one write that's in effect vouches for the later ones in its row.
fn Journal.list_by_runs<T: Owned + Copy>(
  self,
  start: u32,
  end: u32,
  edit cells: List<WrittenCell<T>>,
) {
  proved require @can_list(start, end) and @lists_before(start, cells) and @fill_kinds is :rows_only
  claim never panics
  claim @lists_before(end, cells)

  var run_row = 0, run_start = @shape.cell_slots
  spec var listed_to = Int(start)
  @entries.each_write(start, end, @shape.cell_slots, (place, slot, value) => {
    invariant @has_listed(min(place, end), cells, listed_to)
    invariant run_start == @shape.cell_slots
      or (@shape.starts_row(run_start, run_row) and @fill_place(1 + run_row) < place)

    proof within_row(@shape, run_start, run_row, slot)
    if u64(slot) -% u64(run_start) >= u64(@shape.columns) {
      (row, column) = @shape.position(slot)
      if place < @end_of(@fill_age(@shape.row_area(row))) { return }
      (run_row, run_start) = (row, u32(slot - column))
    }

    cell = WrittenCell { row: run_row, column: Int(slot) - run_start, value }

    proof skip_hidden(self, listed_to, place, cells)
    proof list_one(self, place, cells, cell)
    cells.push(cell)
    spec listed_to = place + 1
  })
}

// Whether a write is hidden is too hard to predict, so a block of them is judged without a branch.
fn Journal.list_by_blocks<T: Owned + Copy>(
  self,
  start: u32,
  end: u32,
  edit cells: List<WrittenCell<T>>,
) {
  proved require @can_list(start, end) and @lists_before(start, cells)
  claim never panics
  claim @lists_before(end, cells)

  var places = [u32(0); block_size]
  for block in Int(start)..Int(end) by block_size {
    // The earlier blocks are listed.
    invariant @lists_before(min(block, end), cells)

    block_end = min(block + block_size, end)
    count = @pick_in_effect(block, block_end, edit places)
    for index, place in places[..count] {
      invariant @lists_before(after_picked(places, index, block), cells)

      (row, column) = @shape.position(@entries.slot(place))
      cell = WrittenCell<T> { row, column, value: @entries.value(place) }
      proof skip_hidden(self, after_picked(places, index, block), place, cells)
      proof list_one(self, place, cells, cell)
      cells.push(cell)
    }

    proof skip_hidden(self, after_picked(places, count, block), block_end, cells)
  }
}

// Puts the places of the block's writes that are in effect in `places`, and returns how many.
inline fn Journal.pick_in_effect(
  self,
  start: Size,
  end: Size,
  edit places: [u32; block_size],
) -> Int {
  proved require @can_list(start, end) and end <= start + block_size
  claim never panics
  claim 0 <= result <= block_size and @has_picked(places, result, start, end)

  var count = 0
  @entries.each_write(start, end, @shape.cell_slots, (place, slot, _) => {
    invariant 0 <= count <= place - start
      and count <= block_size
      and @has_picked(places, count, start, min(place, end))

    fill_age = @line_fill_age(slot)
    prove (place >= @end_of(fill_age)) == @is_in_effect(place)
    places[count] = u32(place)
    count += Int(place >= @end_of(fill_age))
  })

  count
}

// The age of the newer of the fills of a write's row and its column.
fn Journal.line_fill_age(self, slot: u32) -> u32 {
  proved require @is_sound() and @shape.is_cell(slot)
  claim never panics
  claim max(@entries.size + 1 - result, 0)
    == max(@row_fill_place(slot), @column_fill_place(slot)) + 1

  (row, column) = @shape.position(slot)
  min(@fill_age(@shape.row_area(row)), @fill_age(@shape.column_area(column)))
}

// The oldest writes are the likeliest to be hidden, and this saves each listing from looking at
// them.
fn Journal.skip_some_hidden(edit self) {
  proved require @is_sound()
  claim never panics
  claim @is_sound()

  for _ in 0..pace {
    invariant @is_sound()

    if @list_from == @kept { @list_from = @cursor }
    if @list_from == @entries.size or @is_write_in_effect(@list_from) {
      @is_skipping = false
      return
    }

    @list_from += 1
  }
}
