// Generated actions are seldom inside the table, so these give the laws some that are.
type Line = Int where 0 <= it < 3
data SmallAction { row: Line?, column: Line?, value: u8, is_erase: Bool, then_compact: Bool }

fn SmallAction.widened(self) -> Action {
  call: Call = match (@row, @column) {
    (some(row), some(column)) if @is_erase => :erase(row, column)
    (some(row), some(column)) => :set(row, column, @value)
    (some(row), none) => :fill_row(row, @value)
    (none, some(column)) => :fill_column(column, @value)
    (none, none) => :fill(@value)
  }

  Action { call, then_compact: @then_compact }
}

test "the laws hold for histories of a small table" (history: List<SmallAction>) {
  actions = history.map(action => action.widened())
  var grid = replay(3, 3, 0, actions)
  expect list_after(3, 3, actions) == grid.written()

  grid.set(1, 1, -1)
  grid.fill_row(1, 0)
  never_reappears(edit grid, 1, 1, -1, actions)
  expect grid.at(1, 1) != -1
  never_runs_out(edit grid, actions)

  others = actions.filter(action => action.call is not :set(1, 1, _))
  leaves_no_trace(edit grid, 1, 1, [-1, -2], others)
  expect grid.at(1, 1) >= 0 and not grid.is_written(1, 1)
}

type SmallStep = act(SmallAction) | mark | undo | keep

test "the laws about marks hold for a small table" (
  history: List<SmallAction>,
  steps: List<SmallStep>,
) {
  actions = history.map(action => action.widened())
  var grid = Table.new(3, 3, 0, room: max(actions.size, steps.size))
  listed = list_since_mark(edit grid, actions)
  expect listed == list_after(3, 3, actions)

  try_out(edit grid, steps.map(step => match step {
    :act(action) => Step.act(action.widened())
    :mark => :mark
    :undo => :undo
    :keep => :keep
  }))

  expect grid.written() == listed and grid.open_marks() == 1
}
