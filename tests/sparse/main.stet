// Checks that a huge table takes little real memory while it's sparsely used.
import refill { Table }
import unix

const side = 8000
const most_bytes = 2 * side * side

type Square = unvisited | wall | reached(u32)
type Color = red | green | blue
type Tile = bare | square(Square) | painted(Color?)
data Node { cost: F64, parent: u32? }

fn check_sparse<T: Owned + Copy>(name: Str, value: T) {
  var grid = Table<T>.new(side, side, value)
  for round in 0..1000 {
    grid.fill(value)
    for column in 0..100 { grid.set(round * 37 % side, column, value) }
  }

  check_peak(name, grid)
}

// Here the listings need links.
fn check_window() {
  var grid = Table.new(side, side, u32(0))
  grid.set(side - 1, 0, 1)
  for tick in 0..1_000_000 {
    if tick >= 20 { grid.fill_row((tick - 20) % (side - 1), 0) }
    grid.set(tick % (side - 1), tick % side, 1)
  }

  check_peak("a window with a lasting write", grid)
}

// Four million cells are erased, and nothing is filled.
fn check_walkers() {
  var grid = Table.new(side, side, u32(0))
  grid.set(side - 1, side - 1, 9)
  for tick in 0..4000 {
    for walker in 0..1000 {
      if tick > 0 { grid.erase(walker, tick - 1) }
      grid.set(walker, tick, 1)
    }
  }

  check_peak("a thousand walkers", grid)
}

// Twenty million changes are kept in all, but few of them at once.
fn check_unused_room() {
  var grid = Table.new(side, side, u32(0), room: 999_999_999)
  for round in 0..200_000 {
    grid.mark()
    grid.fill(0)
    for column in 0..100 { grid.set(round * 37 % 1000, column, 1) }
    grid.keep()
  }

  check_peak("the largest room", grid)
}

// The peak never goes down, so this stops at the first table that takes too much.
fn check_peak<T: Owned + Copy>(name: Str, grid: Table<T>) {
  :ok(_, _, peak) = Process.resource_usage() else panic("the peak memory is unknown")
  Console.print("{name}: {grid.written().size} cells written, peak {peak >> 20} MB")
  if peak > most_bytes { panic("that table took over 2 bytes for each cell") }
}

fn main() {
  check_window()
  check_walkers()
  check_unused_room()

  // There's one of each kind of small value that owns no memory.
  check_sparse<u32>("u32", 7)
  check_sparse<F64>("a float", F64.infinity())
  check_sparse<Bool>("a Bool", true)
  check_sparse<Char>("a Char", '.')
  check_sparse<Color>("a variant whose cases hold nothing", :blue)
  check_sparse<(u32, u32)>("a tuple", (1, 2))
  check_sparse<[u32; 2]>("an array", [1, 2])
  check_sparse<Int?>("an optional", none)
  check_sparse<Square>("a variant", :unvisited)
  check_sparse<Tile>("a variant of variants", :bare)
  check_sparse<Node>("a record with an optional", Node { cost: 1.0, parent: none })
}
