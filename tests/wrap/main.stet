// Uses up all 2^32 stamps, and checks that what was hidden at the start stays hidden as its stamps
// come round again.
import refill { Table }

const side = 1000
const hidden = -1

fn main() {
  var grid = Table.new(side, side, hidden)
  for line in 0..side {
    grid.fill_row(line, hidden)
    grid.fill_column(line, hidden)
    grid.set(line, line, hidden)
  }

  for round in 0..(1 << 32) / side + 1000 {
    grid.fill(round)
    grid.fill_row(0, 0)  // Reads only look at the rows and columns once one has been filled.
    for column in 1..side { grid.set(0, column, column) }
    for line in 1..side by 37 {
      if grid.at(line, line) != round or grid.is_written(line, line) or grid.at(0, line) != line {
        panic("line {line} is wrong in round {round}")
      }
    }
  }
}
