// Lists the writes that are still in effect.

part of journal

// The most room that's set aside for a list whose size isn't known yet.
const guessed_room = 2048

const block_size = 256

pub fn Journal.written_cells<T: Owned + Copy>(self) -> List<WrittenCell<T>> {
  proved require @is_sound()

  most = Int(@entries.size) - @list_from
  var cells = List<WrittenCell<T>>()
  cells.reserve_exact(if @fill_kinds is :no_fills { most } else { min(most, guessed_room) })
  @list_between(@list_from, @kept, edit cells)
  @list_between(max(@list_from, @cursor), @entries.size, edit cells)
  cells
}

fn Journal.list_between<T: Owned + Copy>(
  self,
  start: u32,
  end: u32,
  edit cells: List<WrittenCell<T>>,
) {
  proved require @is_sound() and end <= @entries.size

  match @fill_kinds {
    :no_fills => @list_every_write(start, end, edit cells)
    :rows_only => @list_by_runs(start, end, edit cells)
    :any_kind => @list_by_blocks(start, end, edit cells)
  }
}

fn Journal.list_every_write<T: Owned + Copy>(
  self,
  start: u32,
  end: u32,
  edit cells: List<WrittenCell<T>>,
) {
  proved require @is_sound() and end <= @entries.size

  @entries.each_write(start, end, @shape.cell_slots, (_, slot, value) => {
    (row, column) = @shape.position(slot)
    cells.push(WrittenCell { row, column, value })
  })
}

// With no column fills, one write that's in effect vouches for the later ones in its row.
fn Journal.list_by_runs<T: Owned + Copy>(
  self,
  start: u32,
  end: u32,
  edit cells: List<WrittenCell<T>>,
) {
  proved require @is_sound() and end <= @entries.size

  var run_row = 0, run_start = @shape.cell_slots
  @entries.each_write(start, end, @shape.cell_slots, (place, slot, value) => {
    if u64(slot) -% u64(run_start) >= u64(@shape.columns) {
      (row, column) = @shape.position(slot)
      if place < @end_of(@fill_age(@shape.row_area(row))) { return }
      (run_row, run_start) = (row, u32(slot - column))
    }

    cells.push(WrittenCell { row: run_row, column: Int(slot) - run_start, value })
  })
}

// Whether a write is hidden is too hard to predict, so a block of them is judged without a branch.
fn Journal.list_by_blocks<T: Owned + Copy>(
  self,
  start: u32,
  end: u32,
  edit cells: List<WrittenCell<T>>,
) {
  proved require @is_sound() and end <= @entries.size

  var places = [u32(0); block_size]
  for block in Int(start)..Int(end) by block_size {
    var count = 0
    @entries.each_write(
      block,
      min(block + block_size, end),
      @shape.cell_slots,
      (place, slot, _) => {
        (row, column) = @shape.position(slot)
        fill_age = min(@fill_age(@shape.row_area(row)), @fill_age(@shape.column_area(column)))
        places[count] = u32(place)
        count += Int(place >= @end_of(fill_age))
      },
    )

    for place in places[..count] {
      (row, column) = @shape.position(@entries.slot(place))
      cells.push(WrittenCell { row, column, value: @entries.value(place) })
    }
  }
}

// The oldest writes are the likeliest to be hidden, and this saves each listing from looking at
// them.
fn Journal.skip_some_hidden(edit self) {
  proved require @is_sound()
  claim never panics
  claim @is_sound()

  for _ in 0..pace {
    invariant @is_sound()

    if @list_from == @kept { @list_from = @cursor }
    if @list_from == @entries.size or @is_write_in_effect(@list_from) {
      @is_skipping = false
      return
    }

    @list_from += 1
  }
}
