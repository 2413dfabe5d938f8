// The terms that a user's own claims about a table can use, as those in refill.stet do.

part of refill

// What `is_written` returns. The other claims don't call that, since `stet prove` would then refuse
// them in each of a project's programs that doesn't call it too.
pub spec fn Table.holds_write(self, row: Int, column: Int) -> Bool {
  require @has_cell(row, column)

  @history().shows_write(@slot_of(row, column))
}

// The value of the last fill that covered the cell, or else the initial one. It's never none.
pub spec fn Table.ground(self, row: Int, column: Int) -> T? {
  require @has_cell(row, column)

  @history().ground(@slot_of(row, column))
}

pub spec fn Table.shows_ground_at(self, row: Int, column: Int) -> Bool {
  require @has_cell(row, column)

  identical(some(@at(row, column)), @ground(row, column)) and not @holds_write(row, column)
}

pub spec fn Table.keeps_ground_at(self, row: Int, column: Int, before: Table<T>) -> Bool {
  require @has_cell(row, column), before.has_cell(row, column)

  identical(@ground(row, column), before.ground(row, column))
}

pub spec fn Table.is_filled_at(self, row: Int, column: Int, value: T) -> Bool {
  require @has_cell(row, column)

  identical(@at(row, column), value) and @shows_ground_at(row, column)
}

pub spec fn Table.has_size_of(self, other: Table<T>) -> Bool {
  @rows() == other.rows() and @columns() == other.columns()
}

pub spec fn Table.is_filled_with(self, value: T) -> Bool {
  every r in 0..@rows() {
    every c in 0..@columns() { @is_filled_at(r, c, value) }
  }
}

pub spec fn Table.agrees_at(self, row: Int, column: Int, other: Table<T>) -> Bool {
  require @has_cell(row, column), other.has_cell(row, column)

  identical(@at(row, column), other.at(row, column))
    and @holds_write(row, column) == other.holds_write(row, column)
    and @keeps_ground_at(row, column, other)
}

// `written` lists cells in the order of this number, which has no other meaning.
pub spec fn Table.list_rank(self, row: Int, column: Int) -> Int {
  require @has_cell(row, column)

  @history().list_rank(@slot_of(row, column))
}

// The cells that are still written are in the same order, and a newly written one is after them.
pub spec fn Table.keeps_order_of(self, before: Table<T>) -> Bool {
  require @has_size_of(before)

  every row in 0..@rows() {
    every column in 0..@columns() {
      every r in 0..@rows() {
        every c in 0..@columns() {
          was_ahead = before.holds_write(row, column)
            and (not before.holds_write(r, c)
              or before.list_rank(row, column) < before.list_rank(r, c))
          if was_ahead and @holds_write(row, column) and @holds_write(r, c) {
            @list_rank(row, column) < @list_rank(r, c)
          }
        }
      }
    }
  }
}

// Each cell reads the same and has the same ground, and the same cells are written, in the same
// order.
pub spec fn Table.looks_like(self, other: Table<T>) -> Bool {
  @has_size_of(other) and every row in 0..@rows() {
    every column in 0..@columns() {
      @agrees_at(row, column, other) and @list_rank(row, column) == other.list_rank(row, column)
    }
  }
}
