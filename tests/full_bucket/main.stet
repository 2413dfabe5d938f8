// Fills one bucket of a real table's index, and rewrites some of its cells in the middle of a pass
// of renewal. That once made the bucket's chain too long to search, so that writes were lost.
import refill { Table }

// This table has no unused slots, and 2^17 buckets with up to 155 cells in each.
const rows = 4940
const columns = 4107
const buckets = 1 << 17
const laps = 155

// The row and column of one of the first bucket's cells.
fn bucket_cell(lap: Int) -> (Int, Int) { (lap * buckets / columns, lap * buckets % columns) }

fn main() {
  var grid = Table.new(rows, columns, -1)
  for lap in 0..laps {
    (row, column) = bucket_cell(lap)
    grid.set(row, column, lap)
  }

  // These use up the early entries. None of the bucket's cells is in their rows.
  busy_rows = List.filled_by(400, row => row).filter(row => 1 <= row % 32 <= 16)
  for row in busy_rows {
    for column in 0..columns { grid.set(row, column, 0) }
  }

  for round in 0..50 {
    for call in 0..20_000 { grid.fill_row(busy_rows[call % busy_rows.size], 0) }
    (row, column) = bucket_cell(100 + round)
    grid.fill_row(row, -1)
    grid.set(row, column, 100 + round)

    for lap in 0..laps {
      (lap_row, lap_column) = bucket_cell(lap)
      if grid.at(lap_row, lap_column) != lap { panic("lap {lap} was lost in round {round}") }
    }
  }
}
