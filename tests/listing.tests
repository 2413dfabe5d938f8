// Uses in which a few writes last while many rows or columns are filled. test/listing_work.sh
// counts the work that they take.
import random
import refill { Table }

type Lines = rows | columns

fn Lines.position(self, line: Int, offset: Int) -> (Int, Int) {
  if self is :rows { (line, offset) } else { (offset, line) }
}

fn Lines.new_table(self, count: Size, length: Size) -> Table<u32> {
  (rows, columns) = @position(count, length)
  Table.new(rows, columns, u32(0))
}

fn Lines.set(self, edit grid: Table<u32>, line: Int, offset: Int, value: u32) {
  (row, column) = @position(line, offset)
  grid.set(row, column, value)
}

fn Lines.fill(self, edit grid: Table<u32>, line: Int) {
  if self is :rows { grid.fill_row(line, 0) } else { grid.fill_column(line, 0) }
}

fn listed(grid: Table<u32>) -> List<((Int, Int), Int)> {
  grid.written().map(cell => ((cell.row, cell.column), Int(cell.value)))
}

// A window of 20 lines goes round all but the last, which has a lasting write.
fn window_with_source(lines: Lines, count: Size, ticks: Size) -> Table<u32> {
  var grid = lines.new_table(count, 50)
  lines.set(edit grid, count - 1, 0, 1)
  for tick in 0..ticks {
    if tick >= 20 { lines.fill(edit grid, (tick - 20) % (count - 1)) }
    lines.set(edit grid, tick % (count - 1), tick % 50, 1)
    expect grid.written().size == 1 + min(tick + 1, 20)
  }

  grid
}

test "a lasting write is listed before a window that has moved far on" {
  lines = each(Lines.all)
  expect listed(window_with_source(lines, 200_000, 100_000))
    == [(lines.position(199_999, 0), 1)]
      + List.filled_by(20, index => (lines.position(99_980 + index, 30 + index), 1))
}

// The window goes round the first `lap` rows. Each tick fills a column too, and every 10,000th adds
// a lasting write.
fn window_with_sources(rows: Size, lap: Size, ticks: Size) -> Table<u32> {
  var grid = Table.new(rows, 51, u32(0))
  grid.set(rows - 1, 0, 1)
  for tick in 0..ticks {
    grid.fill_column(50, 0)
    if tick >= 20 { grid.fill_row((tick - 20) % lap, 0) }
    if tick % 10_000 == 0 { grid.set(lap + tick / 10_000, 0, 9) }
    grid.set(tick % lap, tick % 50, 1)
    expect grid.written().size == 2 + tick / 10_000 + min(tick + 1, 20)
  }

  grid
}

test "lasting writes that were made far apart are listed in order" {
  expect listed(window_with_sources(200_000, 190_000, 100_000))
    == [((199_999, 0), 1)]
      + List.filled_by(10, index => ((190_000 + index, 0), 9))
      + List.filled_by(20, index => ((99_980 + index, 30 + index), 1))
}

// Fills every row, with ten writes among the fills, and then compacts.
fn compacted(rows: Size, listings: Size) -> Table<u32> {
  var grid = Table.new(rows, 50, u32(0))
  for row in 0..rows {
    grid.fill_row(row, 2)
    if row % (rows / 10) == 0 { grid.set(row, 3, 9) }
  }

  grid.compact()
  for _ in 0..listings { expect grid.written().size == 10 }
  grid
}

test "writes among many fills are listed after compacting, and after more changes" {
  var grid = compacted(200_000, 0)
  nines = List.filled_by(10, index => ((20_000 * index, 3), 9))
  expect listed(grid) == nines and grid.at(5, 3) == 2

  grid.fill_row(20_000, 4)
  grid.set(20_000, 3, 8)
  grid.set(0, 3, 7)
  expect listed(grid) == [((0, 3), 7)] + nines[2..] + [((20_000, 3), 8)]
}

// A simulation whose window goes round all but the last line, where its lasting writes are.
data SteadyUse {
  lines: Lines,
  is_square: Bool,     // If so, the window moves along the diagonal.
  fills_across: Bool,  // Whether each tick also fills a line that runs the other way.
  window: Size,
  writes_per_tick: Size,
  lasting_at: List<Int>,  // The ticks that add a lasting write.
}

// Each eight seeds in a row have every kind of table and of fill.
fn SteadyUse.draw(seed: Size) -> SteadyUse {
  var rng = random.new(seed)
  SteadyUse {
    lines: if seed % 2 == 0 { :rows } else { :columns },
    is_square: seed / 4 % 2 == 1,
    fills_across: seed / 2 % 2 == 1,
    window: rng.between(1, 20),
    writes_per_tick: [1, 0, 20, 3, 9][seed % 5],
    lasting_at: List.filled_by(rng.between(1, 8), index => rng.below(1 + 5000 * index)),
  }
}

// A square table gets a tenth as many lines each way.
fn steady_use(seed: Size, size: Size, ticks: Size) -> Table<u32> {
  use = SteadyUse.draw(seed)
  (count, length) = if use.is_square { (size / 10, size / 10) } else { (size, 50) }
  across = if use.lines is :rows { Lines.columns } else { Lines.rows }
  var grid = use.lines.new_table(count, length), lasting = 0
  for tick in 0..ticks {
    if tick >= use.window {
      use.lines.fill(edit grid, (tick - use.window) % (count - 1))
      if use.fills_across { across.fill(edit grid, (tick - use.window) % (length - 8)) }
    }

    for index in 0..use.writes_per_tick {
      use.lines.set(edit grid, tick % (count - 1), (tick + index) % (length - 8), 1)
    }

    if use.lasting_at.has(tick) {
      lasting += 1
      use.lines.set(edit grid, count - 1, length - lasting, 9)
    }

    expect lasting <= grid.written().size <= lasting + use.window * use.writes_per_tick
  }

  grid
}

test "a steady use keeps its first lasting write" {
  expect listed(steady_use(each(0..8), 1000, 2000)).any(((_, value)) => value == 9)
}
