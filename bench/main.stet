// Times the table at several sizes, beside a plain list that's really cleared.
import random
import refill { Table }

const patch_side = 30
const changes = 2_000_000

// Prints the time for each of `count` operations. The checksum keeps the work from being dropped.
fn report(name: Str, count: Size, work: fn() -> Int) {
  start = Clock.monotonic()
  checksum = work()
  nanoseconds = (Clock.monotonic() - start).float_seconds() * 1e9 / F64(count)
  Console.print("  {name.pad_end(38)}{nanoseconds.to_fixed(1).pad_start(12)} ns  (sum {checksum})")
}

// Each round clears the table, and then reads and writes a small patch of it, as a search would.
fn searches(edit grid: Table<u32>, rounds: Size) -> Int {
  var rng = random.new(1), sum = 0
  for round in 0..rounds {
    grid.fill(u32(round))
    corner = rng.below(grid.rows() - patch_side)
    for row in corner..corner + patch_side {
      for column in corner..corner + patch_side {
        sum += grid.at(row, column)
        grid.set(row, column, 1)
      }
    }
  }

  sum
}

fn plain_searches(edit cells: [u32], side: Size, rounds: Size) -> Int {
  var rng = random.new(1), sum = 0
  for round in 0..rounds {
    cells.fill(u32(round))
    corner = rng.below(side - patch_side)
    for row in corner..corner + patch_side {
      for column in corner..corner + patch_side {
        sum += cells[row * side + column]
        cells[row * side + column] = 1
      }
    }
  }

  sum
}

fn time_at_random(name: Str, side: Size, operation: fn(Int, Int) -> Int) {
  report(name, changes, () => {
    var rng = random.new(2), sum = 0
    for _ in 0..changes { sum += operation(rng.below(side), rng.below(side)) }
    sum
  })
}

fn time_table(side: Size) {
  Console.print("{side} by {side}")
  var grid = Table.new(side, side, u32(0)), plain = List.filled(side * side, u32(1))
  report("clear and touch 900 cells, plain list", 20, () => plain_searches(edit plain, side, 20))
  report("clear and touch 900 cells", 10_000, () => searches(edit grid, 10_000))
  report("fill, then set every cell (per cell)", 3 * side * side, () => {
    for _ in 0..3 {
      grid.fill(0)
      for row in 0..side {
        for column in 0..side { grid.set(row, column, 1) }
      }
    }

    grid.at(0, 0)
  })

  time_at_random("read a full table at random", side, (row, column) => grid.at(row, column))
  time_at_random("fill a row and a column", side, (row, column) => {
    grid.fill_row(row, 2)
    grid.fill_column(column, 3)
    row
  })

  time_at_random("set at random", side, (row, column) => {
    grid.set(row, column, 4)
    row
  })

  report("fill the whole table", changes, () => {
    for value in 0..changes { grid.fill(u32(value)) }
    grid.at(0, 0)
  })
}

fn main() {
  for side in [100, 1000, 10_000] { time_table(side) }
}
