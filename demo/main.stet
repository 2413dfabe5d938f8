// Finds a knight's shortest trips on a board of four million squares. Every search starts from a
// clean board, and pays only for the few squares that it visits.
import refill { Table }

type Square = unvisited | wall | reached(u32)

const jumps = [(1, 2), (2, 1), (2, -1), (1, -2), (-1, -2), (-2, -1), (-2, 1), (-1, 2)]

fn fewest_moves(edit board: Table<Square>, start: (Int, Int), goal: (Int, Int)) -> u32? {
  var queue = Deque<(Int, Int, u32)>()
  board.set(start.0, start.1, :reached(0))
  queue.push_back((start.0, start.1, 0))
  while queue.pop_front() is some((row, column, moves)) {
    if (row, column) == goal { return moves }
    for (down, across) in jumps {
      // `get` is none beyond the board's edge.
      if board.get(row + down, column + across) is some(:unvisited) {
        board.set(row + down, column + across, :reached(moves + 1))
        queue.push_back((row + down, column + across, moves + 1))
      }
    }
  }

  none
}

// Draws the board's top left corner, with the number of moves to each square that was reached.
fn draw(board: Table<Square>) {
  for row in 0..6 {
    var line = ""
    for column in 0..10 {
      line.add(match board.at(row, column) {
        :unvisited => " ."
        :wall => " #"
        :reached(moves) => " {moves}"
      })
    }

    Console.print(line)
  }
}

fn show_trip(edit board: Table<Square>, title: Str) {
  outcome = fewest_moves(edit board, (0, 0), (4, 2)).map(moves => "{moves} moves") else "no way"
  Console.print("{title}: {outcome}, {board.written().size} squares visited")
  draw(board)
}

fn main() {
  var board = Table.new(2000, 2000, Square.unvisited)
  show_trip(edit board, "Open board")

  board.fill(:unvisited)
  board.fill_row(2, :wall)
  board.fill_column(5, :wall)
  board.fill_row(1, :wall)
  board.fill_column(2, :unvisited)  // The newest fill wins, so this cuts through both rows.
  show_trip(edit board, "With walls")
}
