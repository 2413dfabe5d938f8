// Generated changes are seldom inside the table, so these give the laws some that are.
type Line = Int where 0 <= it < 3
data SmallChange { row: Line?, column: Line?, value: u8, is_erase: Bool, then_compact: Bool }

fn SmallChange.widened(self) -> Change {
  area: Area = match (@row, @column) {
    (some(row), some(column)) if @is_erase => :erased(row, column)
    (some(row), some(column)) => :cell(row, column)
    (some(row), none) => :row(row)
    (none, some(column)) => :column(column)
    (none, none) => :whole
  }

  Change { area, value: @value, then_compact: @then_compact }
}

test "the laws hold for histories of a small table" (history: List<SmallChange>) {
  changes = history.map(change => change.widened())
  var grid = replay(3, 3, 0, changes)
  expect list_after(3, 3, changes) == grid.written()

  grid.set(1, 1, -1)
  grid.fill_row(1, 0)
  never_reappears(edit grid, 1, 1, -1, changes)
  expect grid.at(1, 1) != -1
  never_runs_out(edit grid, changes)

  leaves_no_trace(edit grid, 1, 1, [-1, -2], changes.filter(change => change.area != :cell(1, 1)))
  expect grid.at(1, 1) >= 0 and not grid.is_written(1, 1)
}

type SmallStep = change(SmallChange) | mark | undo | keep

test "the laws about marks hold for a small table" (
  history: List<SmallChange>,
  steps: List<SmallStep>,
) {
  changes = history.map(change => change.widened())
  var grid = Table.new(3, 3, 0, room: max(changes.size, steps.size))
  listed = list_since_mark(edit grid, changes)
  expect listed == list_after(3, 3, changes)

  try_out(edit grid, steps.map(step => match step {
    :change(change) => Step.change(change.widened())
    :mark => :mark
    :undo => :undo
    :keep => :keep
  }))

  expect grid.written() == listed and grid.open_marks() == 1
}
