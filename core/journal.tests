fn empty_journal(rows: Size, columns: Size) -> Journal<Int> {
  Journal.new(Shape.of(rows, columns) else panic("a test's table is small"), 0)
}

test "a hidden value stays hidden while the stamps wrap around a hundred times" {
  var journal = empty_journal(3, 3)
  shape = journal.shape
  journal.write(1, 1, 666)
  journal.fill(each(shape.row_area(1), shape.column_area(1), whole_area), 1)

  var wraps = 0
  for _ in 0..3000 {
    before = journal.next
    journal.fill(shape.row_area(0), 2)
    if journal.next < before { wraps += 1 }
    expect journal.value_at(1, 1) == 1
  }

  expect wraps >= 100
}

// This is the most that a pass can be made to keep: every slot is in effect, and each new entry is
// for a row that the pass has already kept. With no columns, no row's fill hides anything.
test "the stamps don't run out when a pass can free nothing" {
  rows = each(1, 2, 5, 6, 7, 100, 1000)
  var journal = empty_journal(rows, 0)
  journal.fill(whole_area, 1)
  for row in 0..rows { journal.fill(journal.shape.row_area(row), 2) }

  for _ in 0..10 * rows {
    just_kept = Int(journal.slots[journal.kept - 1])
    journal.fill(max(just_kept, journal.shape.row_area(0)), 3)
    expect journal.next < journal.slots.size
  }
}

fn Journal.change(edit self, slot: Size, take value: T) {
  if slot >= @shape.cells { return @fill(slot - @shape.cells, value) }
  (row, column) = @shape.position(slot)
  @write(row, column, value)
}

test "a change restamps at most nine slots, however large the table is" {
  side = each(2, 8, 24)
  var journal = empty_journal(side, side)
  slots = journal.shape.slots()
  for step in 0..3 * slots {
    before = List.filled_by(slots, slot => journal.stamp(slot))
    journal.change(step % slots, step)

    var restamped = 0
    for slot, stamp in before { restamped += Int(stamp != journal.stamp(slot)) }
    expect restamped <= 9
  }
}

test "the largest table's stamps fit in 32 bits" {
  expect capacity(try Shape.of(1, 1_599_999_999)) <= 1 << 32
}

test "compacting leaves only what's in effect, at any point in a pass" {
  var journal = empty_journal(2, 100)
  journal.write(1, 0, 1)
  for column in 0..each(0..=100) { journal.write(0, column, 2) }
  journal.fill(journal.shape.row_area(0), 3)
  journal.compact()
  expect journal.slots[first_stamp..journal.next].map(slot => Int(slot))
    == [journal.shape.cell_slot(1, 0), journal.shape.cells + journal.shape.row_area(0)]
  expect journal.value_at(1, 0) == 1 and journal.value_at(0, 0) == 3
}

test "writes start a pass by themselves when the stamps run low" {
  var journal = empty_journal(1, 20)
  for column in 0..20 { journal.fill(journal.shape.column_area(column), 1) }
  for column in 0..20 { journal.write(0, column, 2) }
  journal.fill(journal.shape.row_area(0), 3)
  expect not journal.is_renewing()

  for column in 0..20 { journal.write(0, column, 4) }
  expect journal.is_renewing()
  expect journal.written_cells().map(cell => cell.value) == List.filled(20, 4)
}
