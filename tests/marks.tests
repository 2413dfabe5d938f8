// Going back to a mark, as a user of the package sees it.
import refill { Table, TooLarge, WrittenCell }

fn small_table(room: Size = 10) -> Table<Int> { Table.new(4, 4, 0, room) }

fn triples(cells: [WrittenCell<Int>]) -> List<(Int, Int, Int)> {
  cells.map(cell => (cell.row, cell.column, cell.value))
}

test "an undo takes back writes, rewrites and fills" {
  var grid = small_table()
  grid.set(1, 1, 7)
  grid.set(2, 2, 8)
  grid.mark()
  grid.set(0, 3, 6)
  grid.set(1, 1, 9)
  grid.fill_row(2, 5)
  grid.set(2, 2, 4)
  expect triples(grid.written()) == [(1, 1, 9), (0, 3, 6), (2, 2, 4)]
  expect triples(grid.written_since_mark()) == [(0, 3, 6), (1, 1, 9), (2, 2, 4)]

  grid.undo()
  expect triples(grid.written()) == [(1, 1, 7), (2, 2, 8)]
  expect grid.at(2, 0) == 0 and not grid.is_written(2, 0)
  expect grid.at(0, 3) == 0 and not grid.is_written(0, 3)
  expect grid.open_marks() == 0
}

test "an undo brings back what a whole fill hid, even after compacting" {
  var grid = small_table()
  grid.set(0, 0, 1)
  grid.fill_column(0, 2)
  grid.set(3, 3, 3)
  grid.set(1, 0, 4)
  grid.mark()
  grid.fill(9)
  grid.set(1, 0, 5)
  grid.set(3, 3, 6)
  grid.compact()
  expect triples(grid.written()) == [(1, 0, 5), (3, 3, 6)]

  grid.undo()
  expect triples(grid.written()) == [(3, 3, 3), (1, 0, 4)]
  expect grid.at(0, 0) == 2 and grid.at(2, 2) == 0
}

test "marks nest, and a copy has its own" {
  var grid = small_table()
  grid.mark()
  grid.set(0, 0, 1)
  grid.mark()
  grid.set(0, 1, 2)
  grid.mark()
  grid.fill_row(0, 3)
  expect grid.open_marks() == 3 and grid.written() == [] and grid.written_since_mark() == []

  grid.undo()
  grid.keep()
  expect grid.open_marks() == 1 and triples(grid.written()) == [(0, 0, 1), (0, 1, 2)]
  expect grid.written_since_mark() == grid.written()

  var other = copy grid
  grid.undo()
  expect grid.written() == []
  expect grid.undo() fails :no_mark
  expect grid.keep() fails :no_mark
  expect grid.written_since_mark() fails :no_mark

  expect other.open_marks() == 1 and triples(other.written()) == [(0, 0, 1), (0, 1, 2)]
  other.undo()
  expect other.written() == []
}

// This has two marks, and has used all of its room.
fn full_table() -> Table<Int> {
  var grid = small_table(3)
  grid.mark()
  grid.set(0, 0, 1)
  grid.set(0, 1, 2)
  grid.mark()
  grid.set(0, 2, 3)
  grid
}

test "a mark is good for exactly as many changes as the room" {
  var grid = full_table()
  grid.undo()
  grid.undo()
  expect grid.written() == []
}

test "an expired mark stays expired, and a newer one is still good" {
  var grid = full_table()
  grid.set(0, 2, 4)
  grid.undo()
  expect triples(grid.written()) == [(0, 0, 1), (0, 1, 2)]
  expect grid.written_since_mark() fails :expired
  expect grid.open_marks() == 1

  expect grid.undo() fails :expired
  expect triples(grid.written()) == [(0, 0, 1), (0, 1, 2)] and grid.open_marks() == 0
}

test "with no room, a mark lasts until the first change" {
  var grid = Table.new(4, 4, 0)
  grid.mark()
  grid.undo()
  grid.mark()
  grid.set(0, 0, 1)
  expect grid.undo() fails :expired
  expect grid.at(0, 0) == 1
}

test "a room of a billion is refused" {
  expect Table.new(4, 4, 0, room: 1_000_000_000) fails TooLarge { rows: 4, columns: 4 }
  expect "{TooLarge { rows: 4, columns: 4 }}"
    == "a table of 4 by 4 is too large: its room must be less than 1,000,000,000"
}

test "undone changes use up no room" {
  var grid = small_table(2)
  grid.mark()
  grid.set(0, 0, 1)
  for _ in 0..100_000 {
    grid.mark()
    grid.fill_row(0, 5)
    grid.undo()
  }

  expect triples(grid.written()) == [(0, 0, 1)] and grid.at(0, 1) == 0
  grid.undo()
  expect grid.written() == []
}
