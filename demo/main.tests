import system { FakeLog, FakeStdout }

test "the second search sees the walls, and nothing of the first search" {
  var stdout = FakeStdout.new()
  code = with Console = edit stdout, Log = FakeLog.new() { main() }
  expect code == 0
  expect stdout.out.utf8_lossy().trim_end() == """
    Open board: 2 moves, 28 squares visited
     0 3 2 3 2 3 . . . .
     3 . 1 2 3 . 3 . . .
     2 1 . 3 2 3 . . . .
     . 2 3 2 . . 3 . . .
     2 3 2 3 . 3 . . . .
     3 . 3 . 3 . . . . .
    With walls: 4 moves, 34 squares visited
     0 . . . 2 # . . . .
     # # 1 # # # # # # #
     # # 4 # # # # # # #
     . 2 . 2 . # . . . .
     4 3 4 3 4 # 4 5 . .
     3 4 3 4 3 # . . 5 .
    """
}
