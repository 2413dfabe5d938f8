// Compares the package with a plain table, at sizes that are too slow for an ordinary test.
import random
import refill { Table }

// `written_at` is the number of the change that made the cell written, or 0 if it isn't.
// `ground` is the value of the last fill.
data PlainCell { value: u32, ground: u32, written_at: u32 = 0 }

// No two changes have the same value, so a hidden one that came back couldn't pass for right.
type Pair { grid: Table<u32>, plain: List<PlainCell>, changes: u32 = 0 }

fn Pair.check_cell(self, row: Int, column: Int) {
  expected = @plain[row * @grid.columns() + column]
  if @grid.at(row, column) != expected.value
      or @grid.is_written(row, column) != (expected.written_at > 0) {
    panic("cell {row},{column} is wrong after {@changes} changes")
  }
}

fn Pair.check_list(self) {
  listed = @grid.written()
  if listed.size != @plain.count(cell => cell.written_at > 0) {
    panic("the list's size is wrong after {@changes} changes")
  }

  var last: u32 = 0
  for cell in listed {
    expected = @plain[cell.row * @grid.columns() + cell.column]
    if cell.value != expected.value or expected.written_at <= last {
      panic("cell {cell.row},{cell.column} is wrongly listed after {@changes} changes")
    }

    last = expected.written_at
  }
}

// How often each kind of change is made, relative to the others.
data Mix { sets: Size, rows: Size, columns: Size, wholes: Size, erases: Size = 0 }

fn Pair.change(edit self, edit rng: random.Rng, mix: Mix, row: Int, column: Int) {
  @changes += 1
  columns = @grid.columns()
  filled = PlainCell { value: @changes, ground: @changes }
  roll = rng.below(mix.sets + mix.rows + mix.columns + mix.wholes + mix.erases)
  if roll < mix.sets {
    @grid.set(row, column, @changes)
    edit cell = @plain[row * columns + column]
    cell.value = @changes
    if cell.written_at == 0 { cell.written_at = @changes }
  } else if roll < mix.sets + mix.rows {
    @grid.fill_row(row, @changes)
    @plain[row * columns..(row + 1) * columns].fill(filled)
  } else if roll < mix.sets + mix.rows + mix.columns {
    @grid.fill_column(column, @changes)
    for each_row in 0..@grid.rows() { @plain[each_row * columns + column] = filled }
  } else if roll < mix.sets + mix.rows + mix.columns + mix.wholes {
    @grid.fill(@changes)
    @plain.fill(filled)
  } else {
    @grid.erase(row, column)
    edit cell = @plain[row * columns + column]
    cell.value = cell.ground
    cell.written_at = 0
  }
}

fn compare(rows: Size, columns: Size, mix: Mix) {
  var rng = random.new(rows + mix.sets), row = 0
  var pair = Pair {
    grid: Table.new(rows, columns, u32.max_value()),
    plain: List.filled(rows * columns, PlainCell {
      value: u32.max_value(),
      ground: u32.max_value(),
    }),
  }

  var next_listing = 100
  for step in 0..1_500_000 {
    // Some changes share a row, as they do in most programs.
    if rng.below(3) > 0 { row = rng.below(rows) }
    column = rng.below(columns)
    pair.check_cell(row, column)
    pair.change(edit rng, mix, row, column)
    pair.check_cell(row, column)
    if step == next_listing {
      pair.check_list()
      next_listing += min(step, 150_000)
    }
  }

  for each_row in 0..rows {
    for column in 0..columns { pair.check_cell(each_row, column) }
  }
}

fn main() {
  for (rows, columns) in [(300, 300), (500, 700), (1024, 1024)] {
    compare(rows, columns, Mix { sets: 38, rows: 1, columns: 1, wholes: 0 })
    compare(rows, columns, Mix { sets: 200, rows: 1, columns: 0, wholes: 0 })
    compare(rows, columns, Mix { sets: 3000, rows: 1, columns: 1, wholes: 0 })
    compare(rows, columns, Mix { sets: 200_000, rows: 0, columns: 0, wholes: 1 })
    compare(rows, columns, Mix { sets: 300_000, rows: 900, columns: 900, wholes: 1 })
    compare(rows, columns, Mix { sets: 1, rows: 0, columns: 0, wholes: 0, erases: 2 })
    compare(rows, columns, Mix { sets: 3000, rows: 1, columns: 1, wholes: 0, erases: 3000 })
  }

  compare(4000, 4000, Mix { sets: 760_000, rows: 20_000, columns: 20_000, wholes: 1 })
  compare(1, 300_000, Mix { sets: 300_000, rows: 1, columns: 200_000, wholes: 0 })
  compare(300_000, 1, Mix { sets: 900_000, rows: 600_000, columns: 1, wholes: 1 })
}
