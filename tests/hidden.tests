// Uses in which fills hide a great many writes at once. test/hidden_work.sh counts their work.
import refill { Table }
import ./cells { triples }

// Fills hide four million writes, and then one cell is written over and over.
fn rewritten(rewrites: Size, compacts: Bool, listings: Size) -> Table<Int> {
  var grid = Table.new(4000, 4000, 0)
  grid.set(3999, 0, 9)
  for cell in 0..4_000_000 { grid.set(cell / 4000, cell % 4000, 1) }
  for row in 0..1000 { grid.fill_row(row, 2) }
  for _ in 0..rewrites { grid.set(0, 0, 1) }
  if compacts { grid.compact() }
  for _ in 0..listings { expect grid.written().size == 2 }
  grid
}

test "rewriting one cell brings back none of the writes that fills hid" {
  set_time_limit(120s)
  grid = rewritten(4_000_000, false, 1)
  expect triples(grid.written()) == [(3999, 0, 9), (0, 0, 1)] and grid.at(0, 1) == 2
}
