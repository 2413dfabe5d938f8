import random
import sim
import tasks
import ./journal { Start, entry_count, journal_at, listing_steps }
import ./pending { Room }
import ./tests/cells { triples }
import ./timeline { timeline_over }

// Draws a table of letters, with a / between rows.
fn picture(grid: Table<Text>) -> Text {
  lines = List.filled_by(grid.rows(), row => {
    List.filled_by(grid.columns(), column => copy grid.at(row, column)).join("")
  })

  lines.join("/")
}

test "a cell shows whichever write or fill came last" {
  var grid = Table<Text>.new(2, 3, ".")
  expect picture(grid) == ".../..."
  grid.set(0, 2, "w")
  expect picture(grid) == "..w/..."
  grid.fill_column(1, "c")
  expect picture(grid) == ".cw/.c."
  grid.fill_row(0, "r")
  expect picture(grid) == "rrr/.c."
  grid.fill_column(0, "d")
  expect picture(grid) == "drr/dc."
  grid.set(0, 0, "x")
  grid.set(0, 0, "y")
  expect picture(grid) == "yrr/dc."
  grid.fill("-")
  expect picture(grid) == "---/---"
}

test "old fills and writes keep their order while the stamps wrap around" {
  var grid = Table<Text>.new(3, 3, ".")
  grid.fill("-")
  grid.fill_column(0, "a")
  grid.fill_row(0, "b")
  grid.fill_column(1, "c")
  grid.set(1, 1, "w")
  for _ in 0..1000 {
    grid.fill_row(2, "z")
    expect picture(grid) == "bcb/aw-/zzz"
  }
}

test "texts are undone, kept and settled for lack of room" {
  var grid = Table<Text>.new(2, 3, ".", room: 2)
  grid.mark()
  grid.set(0, 0, "a")
  grid.fill_column(2, "b")
  grid.mark()
  grid.fill_row(0, "c")
  expect picture(grid) == "ccc/..b"
  grid.undo()
  expect picture(grid) == "a.b/..b"
  grid.set(0, 0, "d")
  expect grid.written().map(cell => copy cell.value) == ["d"]
  grid.keep()
  expect picture(grid) == "d.b/..b"
}

test "a written cell is listed until a fill covers it" {
  var grid = Table.new(3, 3, 0)
  expect triples(grid.written()) == []
  grid.set(2, 2, 1)
  grid.set(0, 1, 2)
  grid.set(1, 0, 3)
  expect triples(grid.written()) == [(2, 2, 1), (0, 1, 2), (1, 0, 3)]
  grid.fill_row(0, 9)
  expect triples(grid.written()) == [(2, 2, 1), (1, 0, 3)]
  grid.fill_column(0, 9)
  expect triples(grid.written()) == [(2, 2, 1)]
  grid.fill(9)
  expect triples(grid.written()) == []
}

test "a rewritten cell keeps its place in the list, unless a fill came between" {
  var grid = Table.new(2, 2, 0)
  grid.set(0, 0, 1)
  grid.set(1, 1, 2)
  grid.set(0, 0, 3)
  expect triples(grid.written()) == [(0, 0, 3), (1, 1, 2)]
  grid.fill_row(0, 9)
  grid.set(0, 0, 4)
  expect triples(grid.written()) == [(1, 1, 2), (0, 0, 4)]
}

test "a write or a fill counts even if it leaves the value as it was" {
  var grid = Table.new(1, 1, 0)
  grid.set(0, 0, 0)
  expect grid.is_written(0, 0)
  grid.fill_column(0, 0)
  expect not grid.is_written(0, 0)
}

test "compacting forgets the hidden writes" {
  var grid = Table.new(10, 10, 0)
  grid.set(0, 0, 1)
  for column in 0..10 { grid.set(5, column, 2) }
  grid.fill_row(5, 3)
  expect entry_count(grid.timeline.journal) == 12
  grid.compact()
  expect entry_count(grid.timeline.journal) == 2
}

type Writing = rewrites | new_cells | empty_erases | kept | undone | pending | rare_fills

// The hidden writes are in the first 200 rows, and these use the next 300.
fn Writing.make(self, edit grid: Table<Int>, step: Size) {
  if self is :kept | :undone or (self is :pending and step == 0) { grid.mark() }
  match self {
    :new_cells => grid.set(200 + step / 256, step % 256, 1)
    :empty_erases => grid.erase(200, 0)
    else => grid.set(200, 0, step)
  }

  if self is :kept { grid.keep() }
  if self is :undone { grid.undo() }
  if self is :rare_fills and step % 500 == 0 { grid.fill_row(201, 2) }
}

test "any writes stop a listing from paying for hidden ones, in proportion to how many those are" {
  (writing, seed) = (each(Writing.all), each(0..24))
  var rng = random.new(seed), grid = Table.new(40_000, 256, 0, room: 100_000)
  if seed % 4 > 0 { grid.set(39_999, 0, 9) }
  filled_rows = [0, 100, 39_000][rng.below(3)]
  for row in 0..filled_rows { grid.fill_row(row, 2) }

  // The writes may have links already, and the fills may leave a few of them in any pattern.
  rows = [1, 8, 64, 200][rng.below(4)]
  for cell in 0..256 * rows { grid.set(cell / 256, cell % 256, 1) }
  if rng.chance(0.3) { grid.compact() }
  if rng.chance(0.3) {
    for _ in 0..rng.below(256 * rows) { grid.set(0, 0, 1) }
  }

  spared = [0, 1, 10][rng.below(3)]
  if rng.chance(0.5) {
    for row in 0..rows - rows * spared / 100 { grid.fill_row(row, 2) }
  } else {
    for column in 0..256 {
      if spared == 0 or column % (100 / spared) > 0 { grid.fill_column(column, 2) }
    }
  }

  for step in 0..256 * rows + 200 { writing.make(edit grid, step) }

  // Short gaps last until a pass, which waits for as many hidden writes as there are fills.
  journal = grid.timeline.journal
  steps_per_cell = if spared > 0 and filled_rows + 256 > 128 * rows { 16 } else { 2 }
  new_cells = if writing is :new_cells { 256 * rows + 200 } else { 0 }
  old_cells = journal.written_cells().size - new_cells
  expect listing_steps(journal) <= steps_per_cell * old_cells + new_cells + 150
}

// Where a mark is in the changes that haven't been undone.
type PlainMark { position: Int, is_expired: Bool = false }

// A listing steps through every pending change.
test "a room's worth of changes after a mark expires, only what good marks need is pending" {
  var rng = random.new(each(0..200))
  (room, changes_per_mark) = (rng.below(30), rng.between(1, 20))
  var grid = Table.new(3, 3, 0, room), marks = List<PlainMark>(), now = 0, since_expiry = 0
  for _ in 0..500 {
    match rng.below(6 * changes_per_mark + 7) {
      0..=2 => {
        grid.mark()
        marks.push(PlainMark { position: now })
      }
      3..=4 => if marks.pop() is not none { grid.keep() }
      5..=6 => if marks.pop() is some(mark) {
        grid.undo() catch :expired {}
        if not mark.is_expired { now = mark.position }
      }
      roll => {
        if roll % 3 == 0 { grid.set(0, 0, 1) }
        if roll % 3 == 1 { grid.erase(0, 0) }
        if roll % 3 == 2 { grid.fill_row(1, 2) }
        (now, since_expiry) = (now + 1, since_expiry + 1)
        for edit mark in marks {
          if not mark.is_expired and now - mark.position > room {
            mark.is_expired = true
            since_expiry = 0
          }
        }
      }
    }

    oldest_good = marks.first_where(mark => not mark.is_expired)?.position else now
    if since_expiry >= room { expect grid.timeline.pending.size == now - oldest_good }
  }
}

test "a table with no cells can still be filled" {
  var grid = Table.new(0, each(0, 3), 0)
  for value in 0..100 { grid.fill(value) }
  expect grid.get(0, 0) is none and triples(grid.written()) == []
}

test "a table with no cells counts its fills too" {
  var grid = Table.new(0, each(0, 3), 0, room: 1)
  grid.mark()
  grid.fill(1)
  expect triples(grid.written()) == [] and grid.written_since_mark() == []
  grid.fill(2)
  expect grid.undo() fails :expired
}

test "get finds nothing outside the table" {
  grid = Table.new(2, 3, 7)
  expect grid.get(1, 2) == 7
  expect grid.get(each(-1, 2, Int.min_value(), Int.max_value()), 0) is none
  expect grid.get(0, each(-1, 3, Int.min_value(), Int.max_value())) is none
}

test "a table that's too large for its stamps is refused" {
  expect Table.new(60_000, 60_000, 0) fails TooLarge { rows: 60_000, columns: 60_000 }
  expect Table.new(1 << 56, 1 << 56, 0) fails TooLarge { .. }
  expect "{TooLarge { rows: 60_000, columns: 70_000 }}"
    == "a table of 60000 by 70000 is too large: "
      + "its cells, rows and columns must add up to less than 3,200,000,000"
}

type Call = at | is_written | set | erase | fill_row | fill_column

// Just past the edge is some other cell's, row's or column's slot.
test "a row or a column that's outside the table panics" {
  sim.allow_panics(1)
  call = each(Call.all)
  outside = each(-1, 3)
  expect tasks.isolated(() => {
    var grid = Table.new(3, 3, 0)
    match call {
      :at => _ = grid.at(1, outside)
      :is_written => _ = grid.is_written(1, outside)
      :set => grid.set(1, outside, 1)
      :erase => grid.erase(1, outside)
      :fill_row => grid.fill_row(outside, 1)
      :fill_column => grid.fill_column(outside, 1)
    }

    grid.written().size
  }) fails tasks.StopReport { .. }
}

// test/constant_work.sh measures the work that the rest take.

// With any room, the table has a mark open, so that an exercise runs under it.
fn table_at(start: Start, rows: Size, columns: Size, room: Room) -> Table<Int> {
  var grid = Table { timeline: timeline_over(journal_at(start, rows, columns), room) }
  if room > 0 { grid.mark() }
  grid
}

// Makes every kind of read, write and fill in one corner of a table, some of which start passes and
// finish them.
fn exercise(rows: Size, columns: Size, start: Start, rounds: Size, room: Room = 0) -> Table<Int> {
  var grid = table_at(start, rows, columns, room)
  for round in 0..rounds {
    for step in 0..40 {
      grid.set(step % 4, step % 3, round)
      grid.set(step % 4, step % 3, grid.at(step % 3, step % 4) + 1)
      if step % 2 == 0 { grid.fill_row(step % 4, round) }
      if step % 5 == 0 { grid.fill_column(step % 3, round) }
    }

    expect grid.is_written(3, 0) and grid.get(2, 2) == round
    if round % 3 == 2 { grid.fill(round) }
  }

  grid
}

test "the exercise ends with a whole fill" {
  grid = exercise(30, 30, each(Start.empty, :nearly_late), 6)
  expect entry_count(grid.timeline.journal) == 0
}

// The same for erases, of cells that are written and of ones that aren't. One fill comes first, so
// that they start rounds of tidying too.
fn exercise_erases(
  rows: Size,
  columns: Size,
  start: Start,
  rounds: Size,
  room: Room = 0,
) -> Table<Int> {
  var grid = table_at(start, rows, columns, room)
  grid.fill_row(0, 7)
  for round in 0..rounds {
    for step in 0..40 {
      grid.set(step % 4, step % 3, round)
      grid.erase((step + 2) % 4, (step + 1) % 3)
      grid.erase((step + 2) % 4, (step + 1) % 3)
    }

    expect grid.is_written(3, 0) and grid.at(2, 2) == round and grid.at(0, 0) == 7
  }

  grid
}

test "the exercise of erases has passes of renewal" {
  grid = exercise_erases(30, 30, :empty, 6)
  expect entry_count(grid.timeline.journal) < 100
}
