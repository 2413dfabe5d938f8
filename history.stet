// What a table shows after some changes, however they're stored. This is only for claims.

import ./journal { WrittenCell, times_listed }
import ./shape { Shape, slot_of_position, whole_area }

// A write has its cell's slot, and a fill has its area's. An erase has its cell's, and no value.
pub spec data Change<T: Owned> { slot: Int, value: T? }

pub spec fn Change.erases(self, slot: Int) -> Bool { @slot == slot and @value is none }

pub spec data History<T: Owned> { shape: Shape, changes: List<Change<T>> }

// The position of the slot's last change, or -1 if it has none.
pub spec fn last_of<T: Owned>(changes: [Change<T>], slot: Int) -> Int {
  opaque

  claim -1 <= result < changes.size and if result >= 0 { changes[result].slot == slot }
  claim every later in result + 1..changes.size { changes[later].slot != slot }

  changes.find_last_where(change => change.slot == slot) else -1
}

// The position of the slot's last erase, or -1 if it has none.
pub spec fn last_erase_of<T: Owned>(changes: [Change<T>], slot: Int) -> Int {
  opaque

  claim -1 <= result < changes.size and if result >= 0 { changes[result].erases(slot) }
  claim every later in result + 1..changes.size { not changes[later].erases(slot) }

  changes.find_last_where(change => change.erases(slot)) else -1
}

// The position of the slot's first change from `start` on, or the end if it has none.
spec fn first_of<T: Owned>(changes: [Change<T>], slot: Int, start: Int) -> Int {
  opaque

  require 0 <= start <= changes.size
  decreases changes.size - start
  claim start <= result <= changes.size
    and if result < changes.size { changes[result].slot == slot }
  claim every earlier in start..result { changes[earlier].slot != slot }

  if start == changes.size or changes[start].slot == slot { return start }
  first_of(changes, slot, start + 1)
}

pub spec fn History.size(self) -> Int { @changes.size }

pub spec fn History.then(self, later: [Change<T>]) -> History<T> {
  History { shape: @shape, changes: @changes + later }
}

pub spec fn History.between(self, start: Int, end: Int) -> History<T> {
  require 0 <= start <= end <= @size()

  History { shape: @shape, changes: @changes[start..end] }
}

// The position of the last fill that covered the cell, or -1.
pub spec fn History.covered_at(self, cell: Int) -> Int {
  row_fill = last_of(@changes, @shape.cell_slots + 1 + @shape.row_of(cell))
  column_fill = last_of(@changes, @shape.cell_slots + 1 + @shape.rows + @shape.column_of(cell))
  max(last_of(@changes, @shape.cell_slots + whole_area), max(row_fill, column_fill))
}

// The position of the last fill or erase that left the cell unwritten, or -1.
pub spec fn History.cleared_at(self, cell: Int) -> Int {
  max(last_erase_of(@changes, cell), @covered_at(cell))
}

// The value of the last fill that covered the cell.
pub spec fn History.ground(self, cell: Int) -> T? {
  opaque

  if @covered_at(cell) < 0 { none } else { @changes[@covered_at(cell)].value }
}

pub spec fn History.shown(self, cell: Int) -> T? {
  opaque

  if @shows_write(cell) { @changes[last_of(@changes, cell)].value } else { @ground(cell) }
}

pub spec fn History.shows_write(self, cell: Int) -> Bool {
  opaque

  last_of(@changes, cell) > @cleared_at(cell)
}

// The position of the cell's first write since it was last cleared.
pub spec fn History.list_rank(self, cell: Int) -> Int {
  opaque

  claim if @shows_write(cell) { 0 <= result < @size() and @changes[result].slot == cell }

  first_of(@changes, cell, @cleared_at(cell) + 1)
}

proof fn last_of_joined<T: Owned>(first: [Change<T>], second: [Change<T>], slot: Int) {
  claim last_of(first + second, slot)
    == if last_of(second, slot) >= 0 {
      first.size + last_of(second, slot)
    } else {
      last_of(first, slot)
    }
}

proof fn last_erase_of_joined<T: Owned>(first: [Change<T>], second: [Change<T>], slot: Int) {
  claim last_erase_of(first + second, slot)
    == if last_erase_of(second, slot) >= 0 {
      first.size + last_erase_of(second, slot)
    } else {
      last_erase_of(first, slot)
    }
}

// What a cell shows after two histories, from what it shows after each alone.
pub spec fn History.is_joined_at(self, cell: Int, first: History<T>, second: History<T>) -> Bool {
  lasts = first.shows_write(cell) and second.cleared_at(cell) < 0
  ground = if second.covered_at(cell) < 0 { first.ground(cell) } else { second.ground(cell) }
  shown = if second.shows_write(cell) {
    second.shown(cell)
  } else if lasts {
    first.shown(cell)
  } else {
    ground
  }

  identical(@shown(cell), shown)
    and identical(@ground(cell), ground)
    and @shows_write(cell) == (lasts or second.shows_write(cell))
    and if @shows_write(cell) {
      @list_rank(cell)
        == if lasts { first.list_rank(cell) } else { first.size() + second.list_rank(cell) }
    }
}

pub proof fn join_at<T: Owned>(first: History<T>, second: History<T>, cell: Int) {
  require first.shape == second.shape
  claim first.then(second.changes).is_joined_at(cell, first, second)

  shape = first.shape
  last_of_joined(first.changes, second.changes, cell)
  last_erase_of_joined(first.changes, second.changes, cell)
  last_of_joined(first.changes, second.changes, shape.cell_slots + whole_area)
  last_of_joined(first.changes, second.changes, shape.cell_slots + 1 + shape.row_of(cell))
  last_of_joined(
    first.changes,
    second.changes,
    shape.cell_slots + 1 + shape.rows + shape.column_of(cell),
  )
}

// The cells that the change covers have its value, or their ground if it has none. Only a fill
// changes the ground, and a newly written cell is last in the list.
pub spec fn History.follows(self, before: History<T>, change: Change<T>) -> Bool {
  every cell in 0..@shape.cell_slots {
    is_filled = change.slot != cell and @shape.covers(change.slot, cell)
    identical(@ground(cell), if is_filled { change.value } else { before.ground(cell) })
      and (if is_filled or change.erases(cell) {
        identical(@shown(cell), @ground(cell)) and not @shows_write(cell)
      } else if change.slot == cell {
        identical(@shown(cell), change.value) and @shows_write(cell)
      } else {
        identical(@shown(cell), before.shown(cell))
          and @shows_write(cell) == before.shows_write(cell)
      })
      and if @shows_write(cell) {
        @list_rank(cell)
          == if before.shows_write(cell) { before.list_rank(cell) } else { before.size() }
      }
  }
}

pub proof fn one_more<T: Owned>(before: History<T>, change: Change<T>) {
  claim before.then([change]).follows(before, change)
}

// The rest is about listings.

// Whether the list has just the written cells whose ranks are before `end`, in that order.
pub spec fn History.lists_before(self, end: Int, cells: [WrittenCell<T>]) -> Bool {
  opaque

  (every cell in cells { @is_current(cell) and @rank_of(cell) < end })
    and (every later in 0..cells.size {
      every earlier in 0..later { @rank_of(cells[earlier]) < @rank_of(cells[later]) }
    })
    and every row in 0..@shape.rows {
      every column in 0..@shape.columns {
        slot = @shape.slot_of(row, column)
        times_listed(cells, row, column) == Int(@shows_write(slot) and @list_rank(slot) < end)
      }
    }
}

pub spec fn History.is_listed_by(self, cells: [WrittenCell<T>]) -> Bool {
  @lists_before(@size(), cells)
}

pub spec fn History.is_current(self, cell: WrittenCell<T>) -> Bool {
  slot = @shape.slot_of(cell.row, cell.column)
  @shape.is_inside(cell.row, cell.column)
    and @shows_write(slot)
    and identical(some(cell.value), @shown(slot))
}

pub spec fn History.rank_of(self, cell: WrittenCell<T>) -> Int {
  @list_rank(@shape.slot_of(cell.row, cell.column))
}

// Whether the change at this position is the write that gives a cell its place in the list.
pub spec fn History.is_listed_at(self, position: Int) -> Bool {
  require 0 <= position < @size()

  slot = @changes[position].slot
  @shape.is_cell(slot) and @shows_write(slot) and @list_rank(slot) == position
}

pub spec fn History.lists_none(self, start: Int, end: Int) -> Bool {
  every slot in 0..@shape.cell_slots {
    if @shape.is_cell(slot) and @shows_write(slot) { not (start <= @list_rank(slot) < end) }
  }
}

pub proof fn skip_unlisted<T: Owned>(
  history: History<T>,
  start: Int,
  end: Int,
  cells: [WrittenCell<T>],
) {
  require start <= end, history.lists_before(start, cells), history.lists_none(start, end)
  claim history.lists_before(end, cells)
}

pub proof fn list_next<T: Owned>(
  history: History<T>,
  cells: [WrittenCell<T>],
  cell: WrittenCell<T>,
) {
  require history.is_current(cell), history.lists_before(history.rank_of(cell), cells)
  claim history.lists_before(history.rank_of(cell) + 1, cells + [cell])
}

// The rank after those of the list's first `count` cells.
pub spec fn History.rank_after(self, cells: [WrittenCell<T>], count: Int) -> Int {
  if 0 < count <= cells.size { @rank_of(cells[count - 1]) + 1 } else { 0 }
}

// A whole list leaves nothing out before this item, or before its end.
pub proof fn list_has_no_gap<T: Owned>(history: History<T>, cells: [WrittenCell<T>], at: Int) {
  start = history.rank_after(cells, at)
  end = if 0 <= at < cells.size { history.rank_of(cells[at]) } else { history.size() }

  require history.is_listed_by(cells), 0 <= at <= cells.size

  claim start <= end <= history.size() and history.lists_none(start, end)
  claim if at < cells.size { history.is_current(cells[at]) }

  shape = history.shape
  prove every slot in 0..shape.cell_slots {
    if shape.is_cell(slot) and history.shows_write(slot) {
      not (start <= history.list_rank(slot) < end)
    }
  } by {
    slot_of_position(shape, slot)
    count_range(
      cells,
      cell => cell.row == shape.row_of(slot) and cell.column == shape.column_of(slot),
    )
  }
}

// Leaving out a history's first changes only moves the others' positions.
pub proof fn from_start<T: Owned>(history: History<T>, start: Int, cell: Int) {
  require 0 <= start <= history.size()

  rest = history.between(start, history.size())

  claim last_of(rest.changes, cell) == max(last_of(history.changes, cell) - start, -1)
  claim last_erase_of(rest.changes, cell) == max(last_erase_of(history.changes, cell) - start, -1)
  claim rest.covered_at(cell) == max(history.covered_at(cell) - start, -1)
}
