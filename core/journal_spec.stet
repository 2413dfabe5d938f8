// The terms that the journal's claims are written in.

part of journal

// What holds between calls. The last part says that no quick write skips a turn of renewal.
pub spec fn Journal.is_ready(self) -> Bool {
  @is_sound()
    and @is_on_schedule()
    and @quick_writes_below <= (if @is_renewing() { 0 } else { @must_renew_at - 1 })
}

// Each stamp that an area holds is retired, or else is in use and was given to that area.
// Each write that's in effect is the one that's found for its cell.
pub spec fn Journal.is_sound(self) -> Bool {
  @entries.capacity() == capacity(@shape)
    and @entries.is_sound()
    and @may_renew_at <= @must_renew_at
    and @must_renew_at == (pace - 1) * margin(@shape)
    and @kept <= @cursor <= @entries.size <= @entries.capacity() < 1 << 32
    and @list_from <= @entries.size
    and @quick_reads_below <= @entries.early_capacity()
    and (every area in 0..@fills.size {
      place = @end_of(@fill_age(area)) - 1
      place < 0 or (@is_in_use(place) and @entries.slot(place) == @shape.cell_slots + area)
    })
    and every place in 0..@entries.size {
      if @is_in_use(place) {
        @shape.uses_slot(@entries.slot(place))
          and @suits_shortcuts(place)
          and if @is_write_in_effect(place) { @entries.find(@entries.slot(place), 0) == u32(place) }
      }
    }
}

// What the fields that allow a shortcut say about each entry that's in use.
spec fn Journal.suits_shortcuts(self, place: Size) -> Bool {
  area = Int(@entries.slot(place)) - @shape.cell_slots
  if area < 0 { return place >= @list_from or not @is_write_in_effect(place) }

  @quick_reads_below == 0
    and (@fill_kinds is :any_kind or (@fill_kinds is :rows_only and @shape.is_row(area)))
    and (area != whole_area or place < @list_from)
}

spec fn Journal.is_in_use(self, place: Int) -> Bool {
  place < @kept or @cursor <= place < @entries.size
}

// No read can tell the two journals apart.
pub spec fn Journal.reads_like(self, before: Journal<T>) -> Bool {
  require @is_sound(), before.is_sound()

  @shape == before.shape and every row in 0..@shape.rows {
    every column in 0..@shape.columns {
      identical(@value_at(row, column), before.value_at(row, column))
        and @is_written(row, column) == before.is_written(row, column)
    }
  }
}

// The same, except that each cell which the slot covers now has this value.
pub spec fn Journal.reads_like_after(self, before: Journal<T>, slot: Int, value: T) -> Bool {
  require @is_sound(), before.is_sound()

  @shape == before.shape and every row in 0..@shape.rows {
    every column in 0..@shape.columns {
      if @shape.covers(slot, row, column) {
        identical(@value_at(row, column), value)
          and @is_written(row, column) == (slot < @shape.cell_slots)
      } else {
        identical(@value_at(row, column), before.value_at(row, column))
          and @is_written(row, column) == before.is_written(row, column)
      }
    }
  }
}

pub spec fn Journal.is_current(self, cell: WrittenCell<T>) -> Bool {
  require @is_sound()

  @shape.has_cell(cell.row, cell.column) and identical(cell.value, @value_at(cell.row, cell.column))
}

pub spec fn Journal.lists_each_written_cell_once(self, cells: [WrittenCell<T>]) -> Bool {
  every row in 0..@shape.rows {
    every column in 0..@shape.columns {
      cells.count(cell => cell.row == row and cell.column == column)
        == Int(@is_written(row, column))
    }
  }
}

// The highest stamp that this pass could wrap around to, if nothing more were added.
spec fn Journal.most_kept(self) -> Int {
  @kept + Set.of(range_list(@cursor, @entries.size).map(place => @entries.slot(place))).size
}

spec fn Journal.is_on_schedule(self) -> Bool {
  @has_room(0) and (@cursor == 0 or @cursor < @entries.size)
}

// Whether the pass will end before the journal is full, and keep few enough entries for the next
// pass to do so too. It's about to look at `owed` entries, and then gains `pace - 1` on each new
// one.
spec fn Journal.has_room(self, owed: Int) -> Bool {
  waiting = @entries.size - @cursor - owed
  waiting < (pace - 1) * (@entries.capacity() - @entries.size)
    and max(waiting, 0) <= (pace - 1) * (@must_renew_at - 1 - @most_kept())
}
