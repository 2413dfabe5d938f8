// Keeps a great many short lists, and checks the real memory that they take.
import refill { Table, WrittenCell }
import unix

const side = 4000

type Lists = List<List<WrittenCell<Int>>>

fn keep_tries() {
  var grid = Table.new(side, side, 0, room: 10), lists: Lists = []
  for column in 0..1000 { grid.set(0, column, 1) }
  for _ in 0..100_000 {
    grid.mark()
    grid.fill_row(0, 2)
    grid.set(1, 1, 3)
    lists.push(grid.written())
    grid.undo()
  }

  expected = [WrittenCell { row: 1, column: 1, value: 3 }]
  if lists.any(cells => cells != expected) { panic("a list is wrong") }
  check_peak("{lists.size} tries", 40)
}

fn keep_ticks(filled_rows: Size) {
  var grid = Table.new(side, side, 0), lists: Lists = []
  grid.set(side - 1, 0, 9)
  for row in 0..filled_rows { grid.fill_row(row, 2) }
  for tick in 0..1_000_000 {
    grid.erase(0, tick % side)
    grid.set(0, (tick + 1) % side, 1)
    lists.push(grid.written())
  }

  lasting = WrittenCell { row: side - 1, column: 0, value: 9 }
  walker = WrittenCell { row: 0, column: 0, value: 1 }
  if lists[999_999] != [lasting, walker] { panic("the last list is wrong") }
  check_peak("{lists.size} ticks among {filled_rows} filled rows", 200)
}

// The peak never goes down, so the use with the lowest limit has to come first.
fn check_peak(name: Str, most_megabytes: Size) {
  :ok(_, _, peak) = Process.resource_usage() else panic("the peak memory is unknown")
  Console.print("{name}: peak {peak / 1_000_000} MB")
  if peak / 1_000_000 >= most_megabytes { panic("those lists took too much memory") }
}

fn main() {
  keep_tries()
  keep_ticks(0)
  keep_ticks(side - 1)
}
