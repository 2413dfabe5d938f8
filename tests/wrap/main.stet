// Uses up all 2^32 stamps, and checks that what was hidden at the start stays hidden as its stamps
// come round again.
import refill { Table }

const side = 1000
const hidden = -1

// The old stamps are held by rows and columns.
fn check_hidden_fills() {
  var grid = Table.new(side, side, hidden)
  for line in 0..side {
    grid.fill_row(line, hidden)
    grid.fill_column(line, hidden)
    grid.set(line, line, hidden)
  }

  for round in 0..(1 << 32) / side + 1000 {
    grid.fill(round)
    grid.fill_row(0, 0)  // Reads only look at the rows and columns once one has been filled.
    for column in 1..side { grid.set(0, column, column) }
    for line in 1..side by 37 {
      if grid.at(line, line) != round or grid.is_written(line, line) or grid.at(0, line) != line {
        panic("line {line} is wrong in round {round}")
      }
    }
  }
}

// The old stamps are held by buckets. Only the first round writes two rows, so the entries of the
// second row are never overwritten, and a bucket that pointed at one again would find it.
fn check_hidden_writes() {
  var grid = Table.new(100, 1024, 0)
  for row in 0..2 {
    for column in 0..1024 { grid.set(row, column, hidden) }
  }

  for round in 0..(1 << 22) + 10 {
    grid.fill(0)
    if grid.at(1, 500) != 0 or grid.is_written(1, 500) {
      panic("a hidden write came back in round {round}")
    }

    for column in 0..1024 { grid.set(50, column, 1) }
  }
}

fn main() {
  check_hidden_fills()
  check_hidden_writes()
}
