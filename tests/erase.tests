// Erasing a cell, as a user of the package sees it.
import refill { Table }
import sim
import tasks
import ./cells { triples }

// The answers have to be the same with no mark, under one that has room, and under one that hasn't.
fn small_table(room: Size?) -> Table<Int> {
  var grid = Table.new(4, 4, 0, room else 0)
  if room is not none { grid.mark() }
  grid
}

const rooms: List<Size?> = [none, 0, 1, 2, 100]

test "an erased cell leaves the list, and goes to its end if it's written again" {
  var grid = small_table(each(rooms))
  grid.set(1, 1, 7)
  grid.set(2, 2, 8)
  grid.set(0, 3, 9)
  grid.erase(2, 2)
  expect grid.at(2, 2) == 0 and not grid.is_written(2, 2)
  expect triples(grid.written()) == [(1, 1, 7), (0, 3, 9)]

  grid.set(2, 2, 5)
  grid.erase(1, 1)
  grid.set(1, 1, 6)
  expect triples(grid.written()) == [(0, 3, 9), (2, 2, 5), (1, 1, 6)]
}

test "an erased cell reads as the last fill that covered it" {
  var grid = small_table(each(rooms))
  is_column_first = each(false, true)
  grid.fill(2)
  if is_column_first { grid.fill_column(2, 4) }
  grid.fill_row(1, 3)
  if not is_column_first { grid.fill_column(2, 4) }
  grid.set(1, 2, 7)
  grid.set(1, 2, 8)
  grid.set(1, 0, 9)
  grid.set(3, 3, 5)
  for (row, column) in [(1, 2), (1, 0), (3, 3)] { grid.erase(row, column) }

  expect grid.at(1, 2) == if is_column_first { 3 } else { 4 }
  expect grid.at(1, 0) == 3 and grid.at(3, 3) == 2 and grid.written() == []
}

test "erasing a cell that isn't written alters nothing" {
  var grid = small_table(each(rooms))
  grid.erase(3, 3)
  expect grid.at(3, 3) == 0 and grid.written() == []

  grid.set(0, 0, 1)
  grid.set(0, 1, 2)
  grid.erase(0, 0)
  grid.erase(0, 0)
  expect grid.at(0, 0) == 0 and triples(grid.written()) == [(0, 1, 2)]
  grid.compact()
  expect grid.at(0, 0) == 0 and triples(grid.written()) == [(0, 1, 2)]
}

test "erasing outside the table panics" {
  sim.allow_panics(1)
  room = each(rooms)
  (row, column) = each((4, 0), (0, -1))
  expect tasks.isolated(() => {
    var grid = small_table(room)
    grid.erase(row, column)
    grid.written().size
  }) fails tasks.StopReport { .. }
}

test "a cell can be written and erased a million times" {
  set_time_limit(120s)
  var grid = Table.new(2, 2, 0)
  grid.fill_row(1, 3)
  grid.set(0, 0, 1)
  for _ in 0..1_000_000 {
    grid.set(1, 1, 2)
    grid.erase(1, 1)
  }

  expect triples(grid.written()) == [(0, 0, 1)] and grid.at(1, 1) == 3
}

test "undoing an erase puts the cell back in its place, even after compacting" {
  var grid = Table.new(4, 4, 0, room: 10)
  grid.set(0, 0, 1)
  grid.set(1, 1, 2)
  grid.mark()
  grid.erase(0, 0)
  grid.set(2, 2, 3)
  grid.set(3, 3, 4)
  grid.erase(2, 2)
  grid.set(0, 0, 5)
  grid.compact()
  expect triples(grid.written()) == [(1, 1, 2), (3, 3, 4), (0, 0, 5)]
  expect triples(grid.written_since_mark()) == [(3, 3, 4), (0, 0, 5)]

  grid.undo()
  expect triples(grid.written()) == [(0, 0, 1), (1, 1, 2)]
}

test "a fill that was undone doesn't show under an erased cell" {
  var grid = Table.new(4, 4, 0, room: 10)
  grid.fill_row(1, 3)
  grid.set(1, 1, 7)
  grid.mark()
  grid.fill_column(1, 666)
  grid.undo()
  grid.erase(1, 1)
  expect grid.at(1, 1) == 3
}

test "each erase is one change, even if the cell isn't written" {
  room = each(1, 2)
  var grid = Table.new(4, 4, 0, room)
  if each(false, true) { grid.set(0, 0, 1) }
  before = grid.written()
  grid.mark()
  for _ in 0..room { grid.erase(1, 1) }
  expect grid.written_since_mark() == []
  grid.undo()

  grid.mark()
  for _ in 0..room + 1 { grid.erase(1, 1) }
  expect grid.undo() fails :expired
  expect grid.written() == before
}

test "writing none to a table of optionals isn't an erase" {
  var grid = Table<Text?>.new(1, 2, some("ground"), room: each(0, 1, 10))
  grid.mark()
  grid.set(0, 0, none)
  grid.set(0, 1, none)
  grid.erase(0, 1)
  for _ in 0..2 {
    expect grid.at(0, 0) is none and grid.at(0, 1) == "ground"
    expect grid.written().map(cell => cell.column) == [0]
    grid.keep()
    grid.mark()
  }
}

// test/erase_work.sh counts the work that the rest take.

// Each walker moves along its row, and the table is listed on each tick. One write lasts. With any
// room, all of that is under a mark.
fn walk(side: Size, walkers: Size, ticks: Size, room: Size = 0) -> Table<Int> {
  var grid = Table.new(side, side, 0, room)
  if room > 0 { grid.mark() }
  place_walkers(edit grid, walkers)
  move_walkers(edit grid, walkers, ticks)
  grid
}

fn place_walkers(edit grid: Table<Int>, walkers: Size) {
  grid.set(grid.rows() - 1, grid.columns() - 1, 9)
  for walker in 0..walkers { grid.set(walker, 0, 1) }
}

fn move_walkers(edit grid: Table<Int>, walkers: Size, ticks: Size, marks_ticks: Bool = false) {
  for tick in 1..=ticks {
    if marks_ticks { grid.mark() }
    for walker in 0..walkers {
      grid.erase(walker, (tick - 1) % grid.columns())
      grid.set(walker, tick % grid.columns(), 1)
    }

    expect grid.written().size == walkers + 1
    if marks_ticks { grid.keep() }
  }
}

test "a thousand walkers leave nothing on the list behind them" {
  set_time_limit(120s)
  grid = walk(4000, 1000, 3000)
  expect triples(grid.written())
    == [(3999, 3999, 9)] + List.filled_by(1000, walker => (walker, 3000, 1))
  expect grid.at(0, 0) == 0
}

// A first mark soon expires. Each tick may also have a mark of its own, which is kept.
fn walk_in_room(room: Size, has_first_mark: Bool, marks_ticks: Bool, ticks: Size) -> Table<Int> {
  var grid = Table.new(4000, 4000, 0, room)
  if has_first_mark { grid.mark() }
  place_walkers(edit grid, 1000)
  move_walkers(edit grid, 1000, ticks, marks_ticks)

  expected = [(3999, 3999, 9)] + List.filled_by(1000, walker => (walker, Int(ticks), 1))
  expect triples(grid.written()) == expected and grid.open_marks() == Int(has_first_mark)
  if has_first_mark { expect grid.undo() fails :expired }
  expect triples(grid.written()) == expected
  grid
}

// slow/expired_mark.sh has a room of a million.
test "a mark that the walkers left far behind is still open and expired" {
  expect walk_in_room(20_000, true, each(false, true), 100).open_marks() == 0
}

// Every row has been filled since the lasting write. A crowd has come and gone before the walkers.
fn walk_on_filled_rows(rows: Size, crowd: Size, ticks: Size) -> Table<Int> {
  var grid = Table.new(rows, 50, 0)
  grid.set(rows - 1, 0, 9)
  for row in 0..rows - 1 { grid.fill_row(row, 2) }
  for cell in 0..crowd { grid.set(cell / 50, cell % 50, 1) }
  for cell in reverse 0..crowd { grid.erase(cell / 50, cell % 50) }
  for walker in 0..20 { grid.set(walker, 0, 1) }
  move_walkers(edit grid, 20, ticks)
  grid
}

test "the ground shows again behind a crowd and some walkers" {
  grid = walk_on_filled_rows(2000, 1000, 110)
  expect triples(grid.written()) == [(1999, 0, 9)] + List.filled_by(20, walker => (walker, 10, 1))
  expect grid.at(0, 9) == 2 and grid.at(19, 49) == 2
}

// A crowd comes and goes. Then the table is listed over and over, and then one walker moves.
fn visit(edit grid: Table<Int>, crowd: Size, listings: Size, ticks: Size) {
  for cell in 0..crowd { grid.set(cell / 10, cell % 10, 1) }
  for cell in reverse 0..crowd { grid.erase(cell / 10, cell % 10) }
  for _ in 0..listings { expect triples(grid.written()) == [(999_999, 0, 9)] }
  for tick in 0..ticks {
    grid.erase(0, tick % 10)
    grid.set(0, (tick + 1) % 10, 1)
    expect grid.written().size == 2
  }
}

// Only the last visit has the given numbers of listings and ticks.
fn after_crowds(crowd: Size, visits: Size, listings: Size, ticks: Size) -> Table<Int> {
  var grid = Table.new(1_000_000, 10, 0)
  grid.set(999_999, 0, 9)
  for row in 0..999_999 { grid.fill_row(row, 2) }
  for _ in 1..visits { visit(edit grid, crowd, 1000, 50_000) }
  visit(edit grid, crowd, listings, ticks)
  grid
}

test "a walker is listed after a crowd of millions, however often that comes" {
  set_time_limit(120s)
  (crowd, visits) = each((2_001_000, 1), (1_900_000, 3))
  grid = after_crowds(crowd, visits, 1000, 50_000)
  expect triples(grid.written()) == [(999_999, 0, 9), (0, 0, 1)] and grid.at(0, 1) == 2
}
