// Times three ways of using a table of 4,000 by 4,000 numbers. To run only some, name them:
// `searches`, `simulation` or `scattered`.
import random
import refill { Table }

const side = 4000
const unvisited = u32.max_value()
const steps = [(-1, 0), (1, 0), (0, -1), (0, 1)]

// Lists the written cells, and adds up all that the list says.
fn sum_of_written(grid: Table<u32>) -> Int {
  var sum = 0
  for cell in grid.written() { sum += cell.row + cell.column + cell.value }
  sum
}

// Breadth-first searches, each of which starts from a clean table and stops at about 2,000 cells.
fn searches(edit grid: Table<u32>) -> Int {
  var rng = random.new(1), queue = List<(Int, Int, u32)>(), sum = 0
  for _ in 0..20_000 {
    grid.fill(unvisited)
    start = (rng.below(side), rng.below(side), u32(0))
    grid.set(start.0, start.1, 0)
    queue.clear()
    queue.push(start)

    var visited = 0
    while queue.size < 2000 {
      (row, column, distance) = queue[visited]
      visited += 1
      for (down, across) in steps {
        if grid.get(row + down, column + across) == unvisited {
          grid.set(row + down, column + across, distance + 1)
          queue.push((row + down, column + across, distance + 1))
        }
      }
    }

    sum += sum_of_written(grid)
  }

  sum
}

// A band of 20 rows that moves down the table, with no whole fill.
fn simulation(edit grid: Table<u32>) -> Int {
  var rng = random.new(2), sum = 0
  for tick in 0..50_000 {
    for _ in 0..50 { grid.set(tick % side, rng.below(side), u32(tick)) }
    if tick >= 20 { grid.fill_row((tick - 20) % side, 0) }
    sum += sum_of_written(grid)
  }

  sum
}

// Reads, writes and a few fills, all at random places.
fn scattered(edit grid: Table<u32>) -> Int {
  var rng = random.new(3), sum = 0
  for round in 0..50 {
    for call in 0..1_000_000 {
      (row, column) = (rng.below(side), rng.below(side))
      match rng.below(100) {
        0..=59 => sum += grid.at(row, column)
        60..=97 => grid.set(row, column, u32(call))
        98 => grid.fill_row(row, u32(call))
        else => grid.fill_column(column, u32(call))
      }
    }

    sum += sum_of_written(grid)
    grid.fill(u32(round))
  }

  sum
}

// The time goes to the log, so that two builds print the same output.
fn report(name: Str, work: fn() -> Int) {
  chosen = Env.args()
  if not chosen.is_empty() and not chosen.any(arg => arg == name) { return }

  start = Clock.monotonic()
  Console.print("{name}: sum {work()}")
  Log.line("{name}: {(Clock.monotonic() - start).ms()} ms")
}

fn main() {
  var grid = Table.new(side, side, unvisited)
  report("searches", () => searches(edit grid))
  grid.fill(0)
  report("simulation", () => simulation(edit grid))
  grid.fill(0)
  report("scattered", () => scattered(edit grid))
}
