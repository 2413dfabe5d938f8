// Places eight queens so that none attacks another, by trying each move and taking it back.
import refill { Table }

type Square = free | attacked | queen

// Puts a queen in each row from this one on, or else leaves the board as it was.
fn place_queens(edit board: Table<Square>, row: Int) -> Bool {
  if row == board.rows() { return true }
  for column in 0..board.columns() {
    if board.at(row, column) is not :free { continue }

    board.mark()
    board.fill_column(column, :attacked)
    board.set(row, column, :queen)
    for below in row + 1..board.rows() {
      for side in [column - (below - row), column + (below - row)] {
        if board.has_cell(below, side) { board.set(below, side, :attacked) }
      }
    }

    if place_queens(edit board, row + 1) {
      board.keep()
      return true
    }

    board.undo()
  }

  false
}

fn main() {
  // The first mark has to outlast eight queens, at up to nine changes each.
  var board = Table.new(8, 8, Square.free, room: 72)
  if place_queens(edit board, 0) {
    for cell in board.written() {
      if cell.value is :queen { Console.print("{cell.row},{cell.column}") }
    }
  }
}
