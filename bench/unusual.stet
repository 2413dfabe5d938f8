// Times uses that are unlike bench/load.stet's, so that tuning for that doesn't slow these down.
import random
import refill { Table }

// Prints the time for each of `count` operations. The checksum keeps the work from being dropped.
fn report<E>(name: Str, count: Size, work: fn() -> Int fails E) {
  start = Clock.monotonic()
  checksum = work()
  nanoseconds = (Clock.monotonic() - start).float_seconds() * 1e9 / F64(count)
  Console.print("{name.pad_end(44)}{nanoseconds.to_fixed(1).pad_start(10)} ns  (sum {checksum})")
}

fn tiny_tables() {
  report("make, use and list a table of 3 by 3", 200_000, () => {
    var sum = 0
    for value in 0..200_000 {
      var grid = Table.new(3, 3, value)
      grid.set(1, 1, 1)
      grid.fill_row(value % 3, 2)
      sum += grid.at(1, 1) + grid.written().size
    }

    sum
  })
}

// Writes and reads back a straight line, in a table whose width is a power of two.
fn line(name: Str, slope: Int) {
  var grid = Table.new(4096, 4096, 0)
  report("write and read {name}, per cell", 200 * 4096, () => {
    var sum = 0
    for round in 0..200 {
      grid.fill(round)
      for row in 0..4096 { grid.set(row, (row * slope).floor_mod(4096), row) }
      for row in 0..4096 { sum += grid.at(row, (row * slope).floor_mod(4096)) }
    }

    sum
  })
}

fn counters() {
  var grid = Table.new(4000, 4000, 0)
  report("add one to a written cell", 10_000_000, () => {
    for _ in 0..10_000 {
      for column in 0..1000 { grid.set(7, column, grid.at(7, column) + 1) }
    }

    grid.at(7, 7)
  })
}

// Random writes and line fills, and never a whole fill.
fn churn(side: Size, writes_per_fill: Size, writes_per_list: Size) {
  var grid = Table.new(side, side, u32(0)), rng = random.new(1)
  report("churn at {side} a side, {writes_per_fill} writes a fill", 4_000_000, () => {
    var sum = 0
    for step in 1..=4_000_000 {
      grid.set(rng.below(side), rng.below(side), 1)
      if step % writes_per_fill == 0 {
        if rng.chance(0.5) {
          grid.fill_row(rng.below(side), 2)
        } else {
          grid.fill_column(rng.below(side), 3)
        }
      }

      if step % writes_per_list == 0 { sum += grid.written().size }
    }

    sum
  })
}

// A window of 20 rows goes round all but the last row, and is listed on each tick.
fn window(rows: Size, has_source: Bool) {
  var grid = Table.new(rows, 50, u32(0))
  if has_source { grid.set(rows - 1, 0, 1) }
  report("a window on {rows} rows, {Int(has_source)} lasting, per tick", 400_000, () => {
    var sum = 0
    for tick in 0..400_000 {
      if tick >= 20 { grid.fill_row((tick - 20) % (rows - 1), 0) }
      grid.set(tick % (rows - 1), tick % 50, 1)
      sum += grid.written().size
    }

    sum
  })
}

// Each try reads and writes a patch of a large map under a mark, and is then undone or kept.
fn tries(is_kept: Bool) {
  var grid = Table.new(4000, 4000, u32(0), room: 1000), rng = random.new(1)
  for cell in 0..1_000_000 { grid.set(cell / 4000, cell % 4000, 1) }
  report(
    "mark, read, write and {if is_kept { "keep" } else { "undo" }}, per cell",
    9_000_000,
    () => {
      var sum = 0
      for _ in 0..10_000 {
        (top, left) = (rng.below(220), rng.below(3970))
        grid.mark()
        for row in top..top + 30 {
          for column in left..left + 30 { grid.set(row, column, grid.at(row, column) + 1) }
        }

        sum += grid.at(top, left)
        if is_kept { grid.keep() } else { grid.undo() }
      }

      sum
    },
  )
}

// A thousand walkers each leave their cell for the next, and the table is listed on each tick.
fn walkers(filled_rows: Size) {
  var grid = Table.new(4000, 4000, u32(0))
  grid.set(3999, 3999, 9)
  for row in 0..filled_rows { grid.fill_row(row, 2) }
  report("walk over {filled_rows} filled rows, per step", 4_000_000, () => {
    var sum = 0
    for tick in 0..4000 {
      for walker in 0..1000 {
        if tick > 0 { grid.erase(walker, tick - 1) }
        grid.set(walker, tick, 1)
      }

      sum += grid.written().size
    }

    sum
  })
}

fn main() {
  tiny_tables()
  line("a column", 0)
  line("a diagonal", 1)
  line("the other diagonal", -1)
  counters()
  churn(8, 4, 100)
  churn(300, 4, 100)
  churn(4000, 20, 20_000)
  churn(4000, 500, 1_000_000)
  window(200_000, false)
  window(200_000, true)
  window(2000, true)
  tries(false)
  tries(true)
  walkers(0)
  walkers(3999)
}
