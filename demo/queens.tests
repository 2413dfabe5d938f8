import system { FakeLog, FakeStdout }

test "the search finds the first of the solutions" {
  var stdout = FakeStdout.new()
  code = with Console = edit stdout, Log = FakeLog.new() { main() }
  expect code == 0
  expect stdout.out.utf8_lossy().lines() == ["0,0", "1,4", "2,7", "3,5", "4,2", "5,6", "6,1", "7,3"]
}

test "a search that finds nothing leaves the board as it was" {
  var board = Table.new(3, 3, Square.free, room: 12)
  expect not place_queens(edit board, 0)
  expect board.written() == [] and board.at(0, 0) is :free and board.open_marks() == 0
}
