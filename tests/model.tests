// Compares the package with a plain table, on which each fill is really carried out.
import random
import refill { MarkError, Table, WrittenCell }

// `ground` is a second table, which gets only the fills.
type PlainTable { cells: List<List<Int>>, ground: List<List<Int>>, written: List<(Int, Int)> = [] }

fn PlainTable.new(rows: Size, columns: Size, initial: Int) -> PlainTable {
  cells = List.filled(rows, List.filled(columns, initial))
  PlainTable { cells, ground: cells }
}

type Change = set(Int, Int) | erase(Int, Int) | fill_row(Int) | fill_column(Int) | fill

fn PlainTable.apply(edit self, change: Change, value: Int) {
  match change {
    :set(row, column) => @cells[row][column] = value
    :erase(row, column) => @cells[row][column] = @ground[row][column]
    :fill_row(row) => @cells[row].fill(value)
    :fill_column(column) => for edit line in @cells { line[column] = value }
    :fill => for edit line in @cells { line.fill(value) }
  }

  match change {
    :set(_, _) | :erase(_, _) => {}
    :fill_row(row) => @ground[row].fill(value)
    :fill_column(column) => for edit line in @ground { line[column] = value }
    :fill => for edit line in @ground { line.fill(value) }
  }

  match change {
    :set(row, column) => @written.push_unique((row, column))
    :erase(row, column) => @written.retain(cell => cell != (row, column))
    :fill_row(filled) => @written.retain(((row, _)) => row != filled)
    :fill_column(filled) => @written.retain(((_, column)) => column != filled)
    :fill => @written.clear()
  }
}

fn PlainTable.listed(self) -> List<WrittenCell<Int>> {
  @written.map(((row, column)) => WrittenCell { row, column, value: @cells[row][column] })
}

// Both tables, which are compared after each change. No two changes have the same value, so a
// hidden value that came back couldn't pass for the right one.
type Pair { grid: Table<Int>, plain: PlainTable, changes: Int = 0 }

fn Pair.new(rows: Size, columns: Size, room: Size = 0) -> Pair {
  Pair { grid: Table.new(rows, columns, 0, room), plain: PlainTable.new(rows, columns, 0) }
}

fn Pair.apply(edit self, change: Change) {
  @changes += 1
  @plain.apply(change, @changes)
  match change {
    :set(row, column) => @grid.set(row, column, @changes)
    :erase(row, column) => @grid.erase(row, column)
    :fill_row(row) => @grid.fill_row(row, @changes)
    :fill_column(column) => @grid.fill_column(column, @changes)
    :fill => @grid.fill(@changes)
  }

  @expect_agreement()
}

fn Pair.expect_agreement(self) {
  var written_count = 0
  for row, line in @plain.cells {
    for column, value in line {
      expect @grid.at(row, column) == value
      if @grid.is_written(row, column) { written_count += 1 }
    }
  }

  expect written_count == @plain.written.size
  expect @plain.written.all(((row, column)) => @grid.is_written(row, column))
  expect @grid.written() == @plain.listed()
}

// How often each kind of change is made, relative to the others.
data Mix { sets: Size, rows: Size, columns: Size, wholes: Size, erases: Size = 0 }

fn Mix.pick(self, edit rng: random.Rng, grid: Table<Int>) -> Change {
  roll = rng.below(@sets + @rows + @columns + @wholes + @erases)
  if roll < @sets {
    return :set(rng.below(grid.rows()), rng.below(grid.columns()))
  }

  if roll < @sets + @rows { return :fill_row(rng.below(grid.rows())) }
  if roll < @sets + @rows + @columns { return :fill_column(rng.below(grid.columns())) }
  if roll < @sets + @rows + @columns + @wholes { return :fill }

  // In a sparse table, few erases would find a written cell by chance.
  if rng.below(3) > 0 and rng.choice(grid.written()) is some(cell) {
    return :erase(cell.row, cell.column)
  }

  :erase(rng.below(grid.rows()), rng.below(grid.columns()))
}

test "long random runs agree with a plain table" {
  (rows, columns) = each((1, 1), (1, 17), (17, 1), (3, 4), (12, 9))
  mix = each(
    Mix { sets: 1, rows: 1, columns: 1, wholes: 1 },
    Mix { sets: 200, rows: 3, columns: 3, wholes: 1 },
    Mix { sets: 50, rows: 1, columns: 1, wholes: 0 },
    Mix { sets: 10, rows: 1, columns: 0, wholes: 0 },
    Mix { sets: 1, rows: 10, columns: 10, wholes: 0 },
    Mix { sets: 1, rows: 0, columns: 0, wholes: 0, erases: 1 },
    Mix { sets: 40, rows: 1, columns: 0, wholes: 0, erases: 25 },
    Mix { sets: 200, rows: 3, columns: 3, wholes: 1, erases: 100 },
  )

  var pair = Pair.new(rows, columns), rng = random.new(1)
  for _ in 0..2000 { pair.apply(mix.pick(edit rng, pair.grid)) }
}

// Here the writes are far apart, so listings jump over the fills between them.
test "runs of mostly fills agree with a plain table" {
  seed = each(0..60)
  var rng = random.new(seed)
  (rows, columns) = if seed % 2 == 0 { (90, 2) } else { (2, 90) }
  mix = Mix {
    sets: rng.between(20, 400),
    rows: if rows > columns { 1500 } else { 1 },
    columns: if rows > columns { rng.below(2) } else { 1500 },
    wholes: 1,
    erases: if seed < 40 { 0 } else { rng.between(20, 200) },
  }

  var pair = Pair.new(rows, columns)
  for _ in 0..700 {
    pair.apply(mix.pick(edit rng, pair.grid))
    if rng.below(500) == 0 { pair.grid.compact() }
  }
}

type Row = Int where 0 <= it < 2
type Column = Int where 0 <= it < 3

type SmallChange =
  | set(Row, Column)
  | erase(Row, Column)
  | fill_row(Row)
  | fill_column(Column)
  | fill

fn SmallChange.widened(self) -> Change {
  match self {
    :set(row, column) => :set(row, column)
    :erase(row, column) => :erase(row, column)
    :fill_row(row) => :fill_row(row)
    :fill_column(column) => :fill_column(column)
    :fill => :fill
  }
}

// Whatever the repeated changes don't touch has to survive several passes of renewal.
test "any start, and then any changes over and over, agree with a plain table" (
  start: List<SmallChange>,
  repeated: [SmallChange; 3],
) {
  var pair = Pair.new(2, 3)
  for change in start { pair.apply(change.widened()) }
  for step in 0..60 { pair.apply(repeated[step % 3].widened()) }
}

test "compacting changes no answer" {
  mix = Mix { sets: 200, rows: 3, columns: 3, wholes: 1, erases: each(0, 100) }
  var pair = Pair.new(12, 9), rng = random.new(2)
  for _ in 0..30 {
    for _ in 0..rng.below(200) { pair.apply(mix.pick(edit rng, pair.grid)) }
    pair.grid.compact()
    pair.expect_agreement()
  }
}

// A plain mark has a copy of the whole table, and the changes since it with their values.
type PlainMark { saved: PlainTable, since: List<(Change, Int)> = [], is_expired: Bool = false }

type MarkedPair { pair: Pair, room: Size, marks: List<PlainMark> = [] }

type Step = change(Change) | mark | undo | keep | compact

fn MarkedPair.take_step(edit self, step: Step) {
  match step {
    :change(change) => @change(change)
    :mark => @mark()
    :undo => @undo()
    :keep => @keep()
    :compact => @pair.grid.compact()
  }

  if step is not :change(_) { @pair.expect_agreement() }
  @expect_same_marks()
}

fn MarkedPair.change(edit self, change: Change) {
  @pair.apply(change)
  for edit mark in @marks {
    mark.since.push((change, @pair.changes))
    if mark.since.size > @room { mark.is_expired = true }
  }
}

fn MarkedPair.mark(edit self) {
  @pair.grid.mark()
  @marks.push(PlainMark { saved: @pair.plain })
}

fn MarkedPair.undo(edit self) {
  match @marks.pop() {
    none => expect @pair.grid.undo() fails MarkError.no_mark
    some(mark) if mark.is_expired => expect @pair.grid.undo() fails MarkError.expired
    some(mark) => {
      @pair.grid.undo()
      @pair.plain = mark.saved
      for edit older in @marks { older.since.truncate(older.since.size - mark.since.size) }
    }
  }
}

fn MarkedPair.keep(edit self) {
  if @marks.pop() is none {
    expect @pair.grid.keep() fails MarkError.no_mark
  } else {
    @pair.grid.keep()
  }
}

fn MarkedPair.expect_same_marks(self) {
  grid = @pair.grid
  expect grid.open_marks() == @marks.size
  match @marks.last() {
    none => expect grid.written_since_mark() fails MarkError.no_mark
    some(mark) if mark.is_expired => expect grid.written_since_mark() fails MarkError.expired
    some(mark) => {
      var fresh = PlainTable.new(grid.rows(), grid.columns(), 0)
      for (change, value) in mark.since { fresh.apply(change, value) }
      expect grid.written_since_mark() == fresh.listed()
    }
  }
}

test "long random runs with marks agree with a plain table that's copied at each" {
  (rows, columns) = each((1, 1), (3, 4), (9, 7))
  room = each(0, 1, 2, 7, 40, 5000)
  changes_per_mark = each(1, 4, 25)
  mix = each(
    Mix { sets: 3, rows: 1, columns: 1, wholes: 1 },
    Mix { sets: 40, rows: 2, columns: 2, wholes: 0 },
    Mix { sets: 30, rows: 2, columns: 2, wholes: 1, erases: 20 },
  )

  var marked = MarkedPair { pair: Pair.new(rows, columns, room), room }, rng = random.new(room)
  for _ in 0..600 {
    marked.take_step(match rng.below(4 * changes_per_mark + 10) {
      0..=3 => :mark
      4..=6 => :undo
      7..=8 => :keep
      9 => :compact
      else => :change(mix.pick(edit rng, marked.pair.grid))
    })
  }

  while not marked.marks.is_empty() { marked.take_step(:undo) }
}

type SmallRoom = Int where 0 <= it <= 5
type SmallStep = change(SmallChange) | changes([SmallChange; 3]) | mark | undo | keep | compact

test "any steps under a mark agree with a plain table" (room: SmallRoom, steps: List<SmallStep>) {
  var marked = MarkedPair { pair: Pair.new(2, 3, room), room }
  marked.take_step(:change(:set(1, 1)))
  marked.take_step(:mark)
  for step in steps {
    match step {
      :change(change) => marked.take_step(:change(change.widened()))
      :changes(changes) => for change in changes { marked.take_step(:change(change.widened())) }
      :mark => marked.take_step(:mark)
      :undo => marked.take_step(:undo)
      :keep => marked.take_step(:keep)
      :compact => marked.take_step(:compact)
    }
  }

  while not marked.marks.is_empty() { marked.take_step(:undo) }
}
