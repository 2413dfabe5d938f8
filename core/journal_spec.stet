// The terms that the journal's claims are written in.

part of journal

// Each stamp that a slot holds is in use, and was given to that slot. So no two slots share one.
pub spec fn Journal.is_sound(self) -> Bool {
  @slots.size == capacity(@shape)
    and @values.size == @slots.size
    and @may_renew_at <= @must_renew_at
    and @must_renew_at == (pace - 1) * margin(@shape)
    and first_stamp <= @kept <= @cursor <= @next <= @slots.size <= 1 << 32
    and (every slot in @slots { slot < @shape.slots() })
    and every slot, stamp in @all_stamps() {
      stamp == unstamped or (@is_in_use(stamp) and @slots[stamp] == slot)
    }
}

spec fn Journal.all_stamps(self) -> List<u32> { @stamps + @fills.map(fill => fill.stamp) }

spec fn Journal.is_in_use(self, stamp: Int) -> Bool { stamp < @kept or @cursor <= stamp < @next }

// No read can tell the two journals apart.
pub spec fn Journal.reads_like(self, before: Journal<T>) -> Bool {
  require @is_sound(), before.is_sound()

  @shape == before.shape and every row in 0..@shape.rows {
    every column in 0..@shape.columns {
      identical(@value_at(row, column), before.value_at(row, column))
        and @is_written(row, column) == before.is_written(row, column)
    }
  }
}

// The same, except that each cell which the slot covers now has this value.
pub spec fn Journal.reads_like_after(self, before: Journal<T>, slot: Int, value: T) -> Bool {
  require @is_sound(), before.is_sound()

  @shape == before.shape and every row in 0..@shape.rows {
    every column in 0..@shape.columns {
      if @shape.covers(slot, row, column) {
        identical(@value_at(row, column), value)
          and @is_written(row, column) == (slot < @shape.cells)
      } else {
        identical(@value_at(row, column), before.value_at(row, column))
          and @is_written(row, column) == before.is_written(row, column)
      }
    }
  }
}

pub spec fn Journal.is_current(self, cell: WrittenCell<T>) -> Bool {
  require @is_sound()

  @shape.has_cell(cell.row, cell.column) and identical(cell.value, @value_at(cell.row, cell.column))
}

pub spec fn Journal.lists_each_written_cell_once(self, cells: [WrittenCell<T>]) -> Bool {
  every row in 0..@shape.rows {
    every column in 0..@shape.columns {
      cells.count(cell => cell.row == row and cell.column == column)
        == Int(@is_written(row, column))
    }
  }
}

// The highest stamp that this pass could wrap around to, if nothing more were added.
spec fn Journal.most_kept(self) -> Int { @kept + @all_stamps().count(stamp => stamp >= @cursor) }

pub spec fn Journal.is_on_schedule(self) -> Bool {
  @has_room(0) and (@cursor == first_stamp or @cursor < @next)
}

// Whether the pass will end before the journal is full, and keep few enough entries for the next
// pass to do so too. It's about to look at `owed` entries, and then gains `pace - 1` on each new
// one.
spec fn Journal.has_room(self, owed: Int) -> Bool {
  waiting = @next - @cursor - owed
  waiting < (pace - 1) * (@slots.size - @next)
    and max(waiting, 0) <= (pace - 1) * (@must_renew_at - 1 - @most_kept())
}
