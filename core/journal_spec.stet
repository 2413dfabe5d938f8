// The terms that the journal's claims are written in.

part of journal

// Each stamp that a slot holds is in use, and was given to that slot. So no two slots share one.
pub spec fn Journal.is_sound(self) -> Bool {
  @stamps.size == @shape.slots()
    and @slots.size == @values.size
    and first_stamp <= @kept <= @cursor <= @next <= @slots.size <= 1 << 32
    and every slot, stamp in @stamps {
      stamp == unstamped or (@is_in_use(stamp) and @slots[stamp] == slot)
    }
}

spec fn Journal.is_in_use(self, stamp: Int) -> Bool { stamp < @kept or @cursor <= stamp < @next }

// No read can tell the two journals apart.
pub spec fn Journal.reads_like(self, before: Journal<T>) -> Bool {
  require @is_sound(), before.is_sound()

  @shape == before.shape and every row in 0..@shape.rows {
    every column in 0..@shape.columns {
      identical(@value_at(row, column), before.value_at(row, column))
        and @is_written(row, column) == before.is_written(row, column)
    }
  }
}

// The same, except that each cell which the slot covers now has this value.
pub spec fn Journal.reads_like_after(self, before: Journal<T>, slot: Int, value: T) -> Bool {
  require @is_sound(), before.is_sound()

  @shape == before.shape and every row in 0..@shape.rows {
    every column in 0..@shape.columns {
      if @shape.covers(slot, row, column) {
        identical(@value_at(row, column), value)
          and @is_written(row, column) == (slot < @shape.cells)
      } else {
        identical(@value_at(row, column), before.value_at(row, column))
          and @is_written(row, column) == before.is_written(row, column)
      }
    }
  }
}
