// A list holds about twice the memory that its cells need at most, or a handful's worth.
import random
import refill { Table, WrittenCell }
import tasks

const cell_bytes = 24
const handful = 8

// The runtime stops the closure if it takes more memory than the limit.
fn expect_lean(list: fn() -> List<WrittenCell<Int>>) {
  most_bytes = cell_bytes * max(list().size * 9 / 4, handful)

  // One list's worth of work may need more, for as long as it takes.
  limits = tasks.Limits { memory: 2000 * (most_bytes + 24) + 200_000 }
  expect tasks.isolated(limits: limits, () => List.filled_by(2000, _ => list()).size) succeeds
}

// Makes a burst of one kind of change, so that any share of the writes may be gone afterward.
fn change_some(edit grid: Table<Int>, edit rng: random.Rng) {
  count = 1 << rng.below(9)
  match rng.below(12) {
    0..=4 => for _ in 0..count { grid.set(rng.below(20), rng.below(20), 1) }
    5..=7 => for cell in grid.written().last_items(count) { grid.erase(cell.row, cell.column) }
    8..=9 => for _ in 0..count { grid.fill_row(rng.below(19), 2) }
    10 => for _ in 0..count { grid.fill_column(rng.below(19), 3) }
    else => grid.mark()
  }
}

test "any list holds memory in proportion to its cells" {
  var rng = random.new(each(0..60))
  var grid = Table.new(20, 20, 0, room: [0, 30, 5000][rng.below(3)])
  grid.set(19, 19, 9)
  for _ in 0..rng.below(12) { change_some(edit grid, edit rng) }

  expect_lean(() => grid.written())
  expect_lean(() => grid.written_since_mark() catch _ { [] })
}
