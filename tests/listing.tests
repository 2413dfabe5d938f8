// Uses in which a few writes last while many rows or columns are filled. test/listing_work.sh
// counts the work that they take.
import refill { Table }

type Lines = rows | columns

fn Lines.position(self, line: Int, offset: Int) -> (Int, Int) {
  if self is :rows { (line, offset) } else { (offset, line) }
}

fn Lines.new_table(self, count: Size, length: Size) -> Table<u32> {
  (rows, columns) = @position(count, length)
  Table.new(rows, columns, u32(0))
}

fn Lines.set(self, edit grid: Table<u32>, line: Int, offset: Int, value: u32) {
  (row, column) = @position(line, offset)
  grid.set(row, column, value)
}

fn Lines.fill(self, edit grid: Table<u32>, line: Int) {
  if self is :rows { grid.fill_row(line, 0) } else { grid.fill_column(line, 0) }
}

fn listed(grid: Table<u32>) -> List<((Int, Int), Int)> {
  grid.written().map(cell => ((cell.row, cell.column), Int(cell.value)))
}

// A window of 20 lines goes round all but the last, which has a lasting write.
fn window_with_source(lines: Lines, count: Size, ticks: Size) -> Table<u32> {
  var grid = lines.new_table(count, 50)
  lines.set(edit grid, count - 1, 0, 1)
  for tick in 0..ticks {
    if tick >= 20 { lines.fill(edit grid, (tick - 20) % (count - 1)) }
    lines.set(edit grid, tick % (count - 1), tick % 50, 1)
    expect grid.written().size == 1 + min(tick + 1, 20)
  }

  grid
}

test "a lasting write is listed before a window that has moved far on" {
  lines = each(Lines.all)
  expect listed(window_with_source(lines, 200_000, 100_000))
    == [(lines.position(199_999, 0), 1)]
      + List.filled_by(20, index => (lines.position(99_980 + index, 30 + index), 1))
}

// The window goes round the first `lap` rows. Each tick fills a column too, and every 10,000th adds
// a lasting write.
fn window_with_sources(rows: Size, lap: Size, ticks: Size) -> Table<u32> {
  var grid = Table.new(rows, 51, u32(0))
  grid.set(rows - 1, 0, 1)
  for tick in 0..ticks {
    grid.fill_column(50, 0)
    if tick >= 20 { grid.fill_row((tick - 20) % lap, 0) }
    if tick % 10_000 == 0 { grid.set(lap + tick / 10_000, 0, 9) }
    grid.set(tick % lap, tick % 50, 1)
    expect grid.written().size == 2 + tick / 10_000 + min(tick + 1, 20)
  }

  grid
}

test "lasting writes that were made far apart are listed in order" {
  expect listed(window_with_sources(200_000, 190_000, 100_000))
    == [((199_999, 0), 1)]
      + List.filled_by(10, index => ((190_000 + index, 0), 9))
      + List.filled_by(20, index => ((99_980 + index, 30 + index), 1))
}

// Fills every row, with ten writes among the fills, and then compacts.
fn compacted(rows: Size, listings: Size) -> Table<u32> {
  var grid = Table.new(rows, 50, u32(0))
  for row in 0..rows {
    grid.fill_row(row, 2)
    if row % (rows / 10) == 0 { grid.set(row, 3, 9) }
  }

  grid.compact()
  for _ in 0..listings { expect grid.written().size == 10 }
  grid
}

test "writes among many fills are listed after compacting, and after more changes" {
  var grid = compacted(200_000, 0)
  nines = List.filled_by(10, index => ((20_000 * index, 3), 9))
  expect listed(grid) == nines and grid.at(5, 3) == 2

  grid.fill_row(20_000, 4)
  grid.set(20_000, 3, 8)
  grid.set(0, 3, 7)
  expect listed(grid) == [((0, 3), 7)] + nines[2..] + [((20_000, 3), 8)]
}
