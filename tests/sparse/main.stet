// Checks that a huge table takes little real memory while it's sparsely used.
import refill { Table }
import unix

const side = 8000
const most_bytes = 2 * side * side

type Square = unvisited | wall | reached(u32)

// The peak never goes down, so this stops at the first table that takes too much.
fn check_sparse<T: Owned + Copy>(name: Str, value: T) {
  var grid = Table<T>.new(side, side, value)
  for round in 0..1000 {
    grid.fill(value)
    for column in 0..100 { grid.set(round * 37 % side, column, value) }
  }

  :ok(_, _, peak) = Process.resource_usage() else panic("the peak memory is unknown")
  Console.print("{name}: {grid.written().size} cells written, peak {peak >> 20} MB")
  if peak > most_bytes { panic("that table took over 2 bytes for each cell") }
}

fn main() {
  check_sparse<u32>("u32", 7)
  check_sparse<Square>("a variant", :unvisited)
}
