// Going back to a mark, as a user of the package sees it.
import refill { Table, TooLarge, WrittenCell }
import ./cells { triples }

fn small_table(room: Size = 10) -> Table<Int> { Table.new(4, 4, 0, room) }

test "an undo takes back writes, rewrites and fills" {
  var grid = small_table()
  grid.set(1, 1, 7)
  grid.set(2, 2, 8)
  grid.mark()
  grid.set(0, 3, 6)
  grid.set(1, 1, 9)
  grid.fill_row(2, 5)
  grid.set(2, 2, 4)
  expect triples(grid.written()) == [(1, 1, 9), (0, 3, 6), (2, 2, 4)]
  expect triples(grid.written_since_mark()) == [(0, 3, 6), (1, 1, 9), (2, 2, 4)]

  grid.undo()
  expect triples(grid.written()) == [(1, 1, 7), (2, 2, 8)]
  expect grid.at(2, 0) == 0 and not grid.is_written(2, 0)
  expect grid.at(0, 3) == 0 and not grid.is_written(0, 3)
  expect grid.open_marks() == 0
}

test "an undo brings back what a whole fill hid, even after compacting" {
  var grid = small_table()
  grid.set(0, 0, 1)
  grid.fill_column(0, 2)
  grid.set(3, 3, 3)
  grid.set(1, 0, 4)
  grid.mark()
  grid.fill(9)
  grid.set(1, 0, 5)
  grid.set(3, 3, 6)
  grid.compact()
  expect triples(grid.written()) == [(1, 0, 5), (3, 3, 6)]

  grid.undo()
  expect triples(grid.written()) == [(3, 3, 3), (1, 0, 4)]
  expect grid.at(0, 0) == 2 and grid.at(2, 2) == 0
}

test "marks nest, and a copy has its own" {
  var grid = small_table()
  grid.mark()
  grid.set(0, 0, 1)
  grid.mark()
  grid.set(0, 1, 2)
  grid.mark()
  grid.fill_row(0, 3)
  expect grid.open_marks() == 3 and grid.written() == [] and grid.written_since_mark() == []

  grid.undo()
  grid.keep()
  expect grid.open_marks() == 1 and triples(grid.written()) == [(0, 0, 1), (0, 1, 2)]
  expect grid.written_since_mark() == grid.written()

  var other = copy grid
  grid.undo()
  expect grid.written() == []
  expect grid.undo() fails :no_mark
  expect grid.keep() fails :no_mark
  expect grid.written_since_mark() fails :no_mark

  expect other.open_marks() == 1 and triples(other.written()) == [(0, 0, 1), (0, 1, 2)]
  other.undo()
  expect other.written() == []
}

// This has two marks, and has used all of its room.
fn full_table() -> Table<Int> {
  var grid = small_table(3)
  grid.mark()
  grid.set(0, 0, 1)
  grid.set(0, 1, 2)
  grid.mark()
  grid.set(0, 2, 3)
  grid
}

test "a mark is good for exactly as many changes as the room" {
  var grid = full_table()
  grid.undo()
  grid.undo()
  expect grid.written() == []
}

test "an expired mark stays expired, and a newer one is still good" {
  var grid = full_table()
  grid.set(0, 2, 4)
  grid.undo()
  expect triples(grid.written()) == [(0, 0, 1), (0, 1, 2)]
  expect grid.written_since_mark() fails :expired
  expect grid.open_marks() == 1

  expect grid.undo() fails :expired
  expect triples(grid.written()) == [(0, 0, 1), (0, 1, 2)] and grid.open_marks() == 0
}

test "a mark is good for the whole room, though an older one expires meanwhile" {
  var grid = small_table(4)
  grid.mark()
  for column in 0..3 { grid.set(0, column, column + 1) }
  grid.mark()
  grid.set(1, 0, 4)
  grid.erase(0, 0)
  grid.fill_row(3, 5)
  grid.set(0, 1, 6)
  expect triples(grid.written()) == [(0, 1, 6), (0, 2, 3), (1, 0, 4)]

  grid.undo()
  expect triples(grid.written()) == [(0, 0, 1), (0, 1, 2), (0, 2, 3)] and grid.at(3, 0) == 0
  expect grid.undo() fails :expired
  expect triples(grid.written()) == [(0, 0, 1), (0, 1, 2), (0, 2, 3)]
}

test "with no room, a mark lasts until the first change" {
  var grid = Table.new(4, 4, 0)
  grid.mark()
  grid.undo()
  grid.mark()
  grid.set(0, 0, 1)
  expect grid.undo() fails :expired
  expect grid.at(0, 0) == 1
}

test "changes that were kept count against an older mark at the same change" {
  var grid = small_table(2)
  grid.mark()
  grid.mark()
  grid.set(0, 0, 1)
  grid.set(1, 1, 2)
  grid.keep()
  expect triples(grid.written_since_mark()) == [(0, 0, 1), (1, 1, 2)]

  if each(false, true) {
    grid.set(2, 2, 3)
    expect grid.undo() fails :expired
    expect triples(grid.written()) == [(0, 0, 1), (1, 1, 2), (2, 2, 3)]
  } else {
    grid.undo()
    expect grid.written() == []
  }

  expect grid.open_marks() == 0
}

test "compacting doesn't expire a mark, even with no room" {
  var grid = small_table(0)
  grid.set(0, 0, 1)
  grid.set(1, 1, 2)
  grid.fill_row(0, 5)
  grid.mark()
  grid.compact()
  grid.compact()
  expect grid.written_since_mark() == []

  grid.undo()
  expect triples(grid.written()) == [(1, 1, 2)] and grid.at(0, 0) == 5
}

test "a copy has the same good and expired marks, and closes them by itself" {
  var grid = small_table(2)
  grid.mark()
  for column in 0..3 { grid.set(0, column, column + 1) }
  grid.mark()
  grid.erase(0, 1)
  var other = copy grid
  grid.undo()
  expect triples(grid.written()) == [(0, 0, 1), (0, 1, 2), (0, 2, 3)]

  other.keep()
  expect other.undo() fails :expired
  expect triples(other.written()) == [(0, 0, 1), (0, 2, 3)] and other.open_marks() == 0
  expect triples(grid.written()) == [(0, 0, 1), (0, 1, 2), (0, 2, 3)] and grid.open_marks() == 1
}

test "an erase uncovers a fill that was kept, until an older mark takes that back" {
  var grid = small_table()
  grid.set(1, 1, 7)
  grid.mark()
  grid.fill(2)
  grid.set(1, 1, 8)
  grid.mark()
  grid.fill_column(1, 4)
  grid.set(1, 1, 9)
  grid.keep()
  grid.erase(1, 1)
  expect grid.at(1, 1) == 4 and grid.at(0, 0) == 2
  expect grid.written() == [] and grid.written_since_mark() == []

  grid.undo()
  expect triples(grid.written()) == [(1, 1, 7)]
  grid.erase(1, 1)
  expect grid.at(1, 1) == 0
}

test "filling a row that has no cells is a change" {
  var grid = Table.new(3, 0, 0, room: 1)
  grid.mark()
  grid.fill_row(2, 5)
  grid.undo()

  grid.mark()
  grid.fill_row(0, 5)
  grid.fill_row(1, 5)
  expect grid.undo() fails :expired
  expect grid.written() == [] and grid.get(0, 0) is none
}

test "the list since a mark has an order of its own" {
  var grid = small_table()
  grid.set(0, 0, 1)
  grid.set(1, 1, 2)
  grid.mark()
  grid.set(1, 1, 3)
  grid.set(0, 0, 4)
  expect triples(grid.written()) == [(0, 0, 4), (1, 1, 3)]
  expect triples(grid.written_since_mark()) == [(1, 1, 3), (0, 0, 4)]

  grid.erase(1, 1)
  grid.set(1, 1, 5)
  expect triples(grid.written()) == [(0, 0, 4), (1, 1, 5)]
  expect grid.written_since_mark() == grid.written()
  grid.keep()
  expect triples(grid.written()) == [(0, 0, 4), (1, 1, 5)]
}

fn undo_error(edit grid: Table<Int>) -> Text? {
  grid.undo() catch e { return "{e}" }
  none
}

test "an undo that fails says why" {
  var grid = small_table(0)
  expect undo_error(edit grid) == "no mark is open"
  grid.mark()
  grid.set(0, 0, 1)
  expect undo_error(edit grid)
    == "the mark expired: there were more changes since it than the table's room"
}

test "a table whose size and room are both too large is refused for its size" {
  expect Table.new(60_000, 60_000, 0, room: 1_000_000_000) fails TooLarge {
    rows: 60_000,
    columns: 60_000,
  }

  expect "{TooLarge { rows: 60_000, columns: 60_000 }}"
    == "a table of 60000 by 60000 is too large: "
      + "its cells, rows and columns must add up to less than 3,200,000,000"
}

test "a room of a billion is refused" {
  expect Table.new(4, 4, 0, room: 1_000_000_000) fails TooLarge { rows: 4, columns: 4 }
  expect "{TooLarge { rows: 4, columns: 4 }}"
    == "a table of 4 by 4 is too large: its room must be less than 1,000,000,000"
}

test "undone changes use up no room" {
  var grid = small_table(2)
  grid.mark()
  grid.set(0, 0, 1)
  for _ in 0..100_000 {
    grid.mark()
    grid.fill_row(0, 5)
    grid.undo()
  }

  expect triples(grid.written()) == [(0, 0, 1)] and grid.at(0, 1) == 0
  grid.undo()
  expect grid.written() == []
}

// test/mark_work.sh counts the work that the rest take.

// Writes a map of this many rows, and then tries out a long wall and a whole fill in each round.
fn tries_on_map(map_rows: Size, rounds: Size) -> Table<Int> {
  var grid = Table.new(4000, 4000, 0, room: 10_000)
  for row in 0..map_rows {
    for column in 0..4000 { grid.set(row, column, 1) }
  }

  wall = List.filled_by(2000, column => WrittenCell { row: 1000, column, value: 2 })
  for _ in 0..rounds {
    grid.mark()
    for column in 0..2000 { grid.set(1000, column, 2) }
    expect grid.written_since_mark() == wall
    grid.fill(3)
    grid.undo()
  }

  grid
}

test "a map of a million cells is as it was after a thousand tries" {
  set_time_limit(120s)
  grid = tries_on_map(250, 1000)
  expect triples(grid.written()) == List.filled_by(1_000_000, cell => (cell / 4000, cell % 4000, 1))
  expect grid.at(1000, 0) == 0
}

// A window of 20 rows moves on under a mark that's never closed, and each tick undoes a whole fill.
fn window_under_mark(ticks: Size) -> Table<Int> {
  var grid = Table.new(200_000, 50, 0, room: 100)
  grid.mark()
  grid.set(199_999, 0, 1)
  for tick in 0..ticks {
    if tick >= 20 { grid.fill_row(tick - 20, 0) }
    grid.set(tick, tick % 50, 1)
    grid.mark()
    grid.fill(7)
    grid.undo()
    expect grid.written().size == 1 + min(tick + 1, 20)
  }

  grid
}

test "new marks still work long after an old one has expired" {
  set_time_limit(120s)
  var grid = window_under_mark(100_000)
  expected = [(199_999, 0, 1)] + List.filled_by(20, index => (99_980 + index, 30 + index, 1))
  expect triples(grid.written()) == expected
  expect grid.undo() fails :expired
  expect triples(grid.written()) == expected
}

// Fills the room under `depth` marks, and then keeps or undoes a few more changes in each round.
fn tries_in_full_room(room: Size, depth: Size, rounds: Size) -> Table<Int> {
  var grid = Table.new(1000, 1000, 0, room)
  for _ in 0..depth { grid.mark() }
  for change in 0..room { grid.set(change / 1000 % 1000, change % 1000, 1) }
  for round in 0..rounds {
    grid.mark()
    grid.set(0, round % 1000, grid.at(0, 0) + 1)
    grid.fill_row(1, 2)
    grid.set(1, 1, 3)
    expect grid.written_since_mark().size == 2
    if round % 2 == 0 { grid.keep() } else { grid.undo() }
  }

  grid
}

test "marks nest far deeper than the room, and all expire together" {
  var grid = tries_in_full_room(10, 10_000, 2)
  for open in reverse 0..10_000 {
    expect grid.undo() fails :expired
    expect grid.open_marks() == open and grid.at(1, 1) == 3
  }
}
