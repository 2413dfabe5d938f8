// Lists the writes that are still in effect.

part of journal

pub fn Journal.written_cells<T: Owned + Copy>(self) -> List<WrittenCell<T>> {
  spec was_ready = old (@is_sound())
  tested claim if was_ready {
    every cell in result { @is_current(cell) }
  }

  tested claim if was_ready { @lists_each_written_cell_once(result) }

  // Nothing from before the last fill of the whole table can be in effect.
  start = u32(@end_of(@fill_age(whole_area)))
  var cells = List<WrittenCell<T>>()
  @list_between(start, @kept, edit cells)
  @list_between(max(start, @cursor), @entries.size, edit cells)
  cells
}

fn Journal.list_between<T: Owned + Copy>(
  self,
  start: u32,
  end: u32,
  edit cells: List<WrittenCell<T>>,
) {
  for place in start..end {
    if @is_write_in_effect(place) {
      (row, column) = @shape.position(@entries.slot(place))
      cells.push(WrittenCell { row, column, value: @entries.value(place) })
    }
  }
}
