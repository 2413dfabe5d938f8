import random
import ./entries { bucket_stamps }

fn empty_journal(rows: Size, columns: Size) -> Journal<Int> {
  Journal.new(Shape.of(rows, columns) else panic("a test's table is small"), 0)
}

pub fn entry_count(journal: Journal<Int>) -> Int { journal.entries.size }

// A whole fill is then an entry like any other, as it sometimes is in the largest tables.
fn Journal.spare_no_stamps(edit self) {
  @sweep = Sweep.new(@fills.size + @entries.bucket_count(), 1)
}

test "a hidden value stays hidden while the stamps wrap around a hundred times" {
  var journal = empty_journal(3, 3)
  if each(false, true) { journal.spare_no_stamps() }
  shape = journal.shape
  journal.write(1, 1, 666)
  journal.fill(each(shape.row_area(1), shape.column_area(1), whole_area), 1)

  var wraps = 0
  for _ in 0..3000 {
    before = journal.entries.size
    journal.fill(shape.row_area(0), 2)
    if journal.entries.size < before { wraps += 1 }
    expect journal.value_at(1, 1) == 1
  }

  expect wraps >= 100
}

// This is the most that a pass can be made to keep: every slot is in effect, and each new entry is
// for a row that the pass has already kept. With no columns, no row's fill hides anything.
test "the stamps don't run out when a pass can free nothing" {
  rows = each(1, 2, 5, 6, 7, 100, 1000)
  var journal = empty_journal(rows, 0)
  journal.spare_no_stamps()
  journal.fill(whole_area, 1)
  for row in 0..rows { journal.fill(journal.shape.row_area(row), 2) }

  for _ in 0..10 * rows {
    just_kept = if journal.kept > 0 { Int(journal.entries.slot(journal.kept - 1)) } else { 0 }
    journal.fill(max(just_kept, journal.shape.row_area(0)), 3)
    expect journal.entries.size < capacity(journal.shape)
  }
}

// These two count the cells and then the areas, and leave out the unused slots.
fn Journal.change(edit self, index: Size, take value: T) {
  if index >= @shape.cells { return @fill(index - @shape.cells, value) }
  @write(index / @shape.columns, index % @shape.columns, value)
}

fn Journal.stamp(self, index: Size) -> u32? {
  if index >= @shape.cells { return @fills[index - @shape.cells].stamp }
  @entries.find(@shape.cell_slot(index / @shape.columns, index % @shape.columns), 0)
}

test "a change restamps at most nine slots, however large the table is" {
  side = each(2, 8, 24)
  var journal = empty_journal(side, side)
  journal.spare_no_stamps()
  slots = journal.shape.used_slots()
  for step in 0..3 * slots {
    before = List.filled_by(slots, slot => journal.stamp(slot))
    journal.change(step % slots, step)

    var restamped = 0
    for slot, stamp in before { restamped += Int(stamp != journal.stamp(slot)) }
    expect restamped <= 9
  }
}

test "the largest table's stamps fit in 32 bits" {
  expect capacity(try Shape.of(1, 1_599_999_999)) <= 1 << 32
}

test "compacting leaves only what's in effect, at any point in a pass" {
  var journal = empty_journal(2, 100)
  journal.write(1, 0, 1)
  for column in 0..each(0..=100) { journal.write(0, column, 2) }
  journal.fill(journal.shape.row_area(0), 3)
  journal.compact()
  expect List.filled_by(journal.entries.size, place => Int(journal.entries.slot(place)))
    == [Int(journal.shape.cell_slot(1, 0)), journal.shape.cell_slots + journal.shape.row_area(0)]
  expect journal.value_at(1, 0) == 1 and journal.value_at(0, 0) == 3
}

test "writes start a pass by themselves when the stamps run low" {
  var journal = empty_journal(1, 20)
  for column in 0..20 { journal.fill(journal.shape.column_area(column), 1) }
  for column in 0..20 { journal.write(0, column, 2) }
  journal.fill(journal.shape.row_area(0), 3)
  expect not journal.is_renewing()

  for column in 0..20 { journal.write(0, column, 4) }
  expect journal.is_renewing()
  expect journal.written_cells().map(cell => cell.value) == List.filled(20, 4)
}

// With the usual number of buckets, a table this small has no chains and no late entries, and
// tests/model.tests compares it with a plain one.
test "having few buckets or few spare stamps changes no answer" (seed: u16) {
  var rng = random.new(seed)
  shape = try Shape.of(rng.between(1, 7), rng.between(1, 7))
  var usual = Journal.new(shape, 0, cached_buckets), crowded = Journal.new(shape, 0, rng.below(17))
  crowded.sweep = Sweep.new(shape.areas() + crowded.entries.bucket_count(), u32(rng.between(1, 60)))
  erases_in_ten = each(0, 7)
  for step in 1..150 {
    slot = rng.below(if rng.below(3) == 0 { shape.used_slots() } else { shape.cells })
    usual.change(slot, step)
    crowded.change(slot, step)
    if rng.below(50) == 0 { crowded.compact() }
    if rng.below(10) < erases_in_ten {
      (row, column) = (rng.below(shape.rows), rng.below(shape.columns))
      usual.erase(row, column)
      crowded.erase(row, column)
    }

    (row, column) = (rng.below(shape.rows), rng.below(shape.columns))
    expect crowded.value_at(row, column) == usual.value_at(row, column)
    expect crowded.written_cells() == usual.written_cells()
  }
}

// Has late entries and passes, and expects each value to be the one that `make` gives for a number.
fn expect_like_numbers<T: Owned + Copy + Equal>(seed: u16, make: fn(Int) -> T) {
  var rng = random.new(seed)
  shape = Shape.of(4, 5) else panic("a test's table is small")
  var numbers = Journal.new(shape, 0), others = Journal.new(shape, make(0), rng.below(17))
  for step in 1..150 {
    slot = rng.below(if rng.below(3) == 0 { shape.used_slots() } else { shape.cells })
    numbers.change(slot, step)
    others.change(slot, make(step))
    if step % 3 == 0 {
      (row, column) = (rng.below(shape.rows), rng.below(shape.columns))
      numbers.erase(row, column)
      others.erase(row, column)
    }

    (row, column) = (rng.below(shape.rows), rng.below(shape.columns))
    expect others.value_at(row, column) == make(numbers.value_at(row, column))
    expect others.written_cells().map(cell => (cell.row, cell.column, copy cell.value))
      == numbers.written_cells().map(cell => (cell.row, cell.column, make(cell.value)))
  }
}

// The proofs are checked for numbers only.
test "texts and optionals are kept just as numbers are" (seed: u16) {
  expect_like_numbers<Text>(seed, number => "value {number}")
  expect_like_numbers<Int?>(seed, number => if number % 2 == 0 { none } else { some(number) })
}

test "an erase shows the last fill and not an older write, wherever their entries are" {
  var journal = Journal.new(try Shape.of(3, 3), 0, each(0, 1, 2, 4, cached_buckets))
  journal.write(1, 1, 666)
  journal.fill(journal.shape.column_area(1), 2)
  journal.write(2, 2, 3)
  journal.write(1, 1, 4)
  for _ in 0..each(0..=4) { journal.renew_one() }
  expect journal.value_at(1, 1) == 4 and journal.ground_at(1, 1) == 2

  journal.erase(1, 1)
  expect journal.value_at(1, 1) == 2 and not journal.is_written(1, 1)
  expect journal.written_cells() == [WrittenCell { row: 2, column: 2, value: 3 }]

  journal.compact()
  expect journal.value_at(1, 1) == 2 and journal.entries.size == 2
}

test "a sweep renews every area's retired stamp" {
  var journal = empty_journal(3, 3)
  journal.sweep = Sweep.new(journal.fills.size + journal.entries.bucket_count(), 40)
  for area in 1..7 { journal.fill(area, 666) }
  for _ in 0..200 {
    journal.write(0, 0, 1)
    journal.fill(whole_area, 2)
    expect journal.entries.size == 0
    for area in 0..7 { expect journal.fill_age(area) <= 40 }
  }
}

test "a sweep leaves no bucket to renew" {
  var journal = empty_journal(4, 4)
  journal.sweep = Sweep.new(journal.fills.size + journal.entries.bucket_count(), 40)
  for index in 0..16 { journal.change(index, 666) }
  journal.fill(whole_area, 1)
  while journal.sweep.is_due() { journal.fill(whole_area, 2) }

  for stamp in bucket_stamps(journal.entries) { expect stamp == journal.entries.last_retired() }
}

test "a pass is put off until about half of a short journal is hidden" {
  var journal = empty_journal(40, 20)
  for slot in 0..200 { journal.change(slot, 1) }
  journal.fill(journal.shape.row_area(0), 2)
  expect not journal.is_renewing()

  while not journal.is_renewing() { journal.fill(journal.shape.row_area(0), 2) }
  expect 330 <= journal.entries.size <= 520
}

test "a listing starts at the oldest write that's in effect, even during a pass" {
  var journal = empty_journal(30, 20), passes_seen = 0
  for tick in 0..90 {
    if tick >= 2 { journal.fill(journal.shape.row_area((tick - 2) % 30), -1) }
    for column in 0..20 { journal.write(tick % 30, column, tick) }

    oldest = max(tick - 1, 0)
    expect journal.entries.slot(journal.list_from) == journal.shape.cell_slot(oldest % 30, 0)
    expect journal.written_cells().map(cell => cell.value)
      == List.filled_by(20 * (tick - oldest + 1), index => oldest + index / 20)
    passes_seen += Int(journal.is_renewing())
  }

  expect passes_seen > 0
}

fn Journal.count_spanned(self, start: u32, end: u32) -> Int {
  if start >= end { return 0 }
  @spans_to_list(start, end).sum(span => Int(span.end - span.start))
}

// How many entries a listing steps through.
pub fn listing_steps(journal: Journal<Int>) -> Int {
  journal.count_spanned(journal.list_from, journal.kept)
    + journal.count_spanned(max(journal.list_from, journal.cursor), journal.linked)
    + (journal.entries.size - journal.first_unlinked())
}

test "no listing of a steady window is long, even during a pass" {
  var journal = empty_journal(3000, 2), passes_seen = 0
  for tick in 0..12_000 {
    if tick % 6000 == 0 { journal.write(2999, tick / 6000, 9) }
    if tick >= 5 { journal.fill(journal.shape.row_area((tick - 5) % 2999), 0) }
    journal.write(tick % 2999, 0, 1)
    expect listing_steps(journal) <= 120
    passes_seen += Int(journal.is_renewing())
  }

  expect passes_seen > 500
}

test "listings get quick again some time after a great many writes are hidden at once" {
  var journal = empty_journal(10_000, 1000)
  for row in 1..9999 { journal.fill(journal.shape.row_area(row), 0) }
  journal.write(9999, 0, 9)
  for column in 0..1000 { journal.write(0, column, 1) }
  for row in 1..each(1, 500, 5000) { journal.fill(journal.shape.row_area(row), 0) }
  expect listing_steps(journal) > 1000

  for row in 0..1500 { journal.fill(journal.shape.row_area(row), 0) }
  expect listing_steps(journal) <= 100
}

test "walkers leave the journal short, though nothing is filled" {
  var journal = empty_journal(101, 300)
  journal.write(100, 0, 9)
  for tick in 0..300 {
    for walker in 0..100 {
      if tick > 0 { journal.erase(walker, tick - 1) }
      journal.write(walker, tick, 1)
      expect journal.entries.size <= 3 * 101 + 64
    }
  }
}

// Writes 20,000 cells, and then erases them all by striding through them. Before each erase, a
// listing may take this many steps for each cell that's left, and a few besides.
fn expect_listings_shrink(edit journal: Journal<Int>, stride: Int, steps_per_cell: Int) {
  for cell in 0..20_000 { journal.change(cell, 1) }
  for done in 0..20_000 {
    if done % 50 == 0 {
      expect listing_steps(journal) <= steps_per_cell * (20_000 - done) + 150
    }

    cell = ((done + 1) * stride).floor_mod(20_000)
    journal.erase(cell / journal.shape.columns, cell % journal.shape.columns)
  }

  expect listing_steps(journal) <= 150
}

test "erases alone keep a listing short, in any order" {
  var journal = empty_journal(200, 200)
  expect_listings_shrink(edit journal, each(1, -1, 7919), 3)
}

// Here the erases are too few to start a pass.
test "so they do among a great many fills" {
  var journal = empty_journal(100_000, 2)
  for row in 0..100_000 { journal.fill(journal.shape.row_area(row), 0) }
  if each(false, true) { journal.compact() }
  stride = each(1, -1, 7919)

  // Gaps of under 16 entries are stepped through.
  expect_listings_shrink(edit journal, stride, 16)
}

// Writes the first cells of a table that's two wide, and fills its last row among those writes.
fn gather_crowd(edit journal: Journal<Int>, crowd: Size, fills_per_ten: Size) {
  for cell in 0..crowd {
    journal.change(cell, 1)
    for _ in cell * fills_per_ten / 10..(cell + 1) * fills_per_ten / 10 {
      journal.fill(journal.shape.row_area(journal.shape.rows - 1), 0)
    }
  }
}

test "no listing pays for erased crowds, of any size, in any order and however often they come" {
  var rng = random.new(each(0..150)), journal = empty_journal(50_000, 2)
  scale = 1 << rng.between(6, 15)
  journal.write(49_998, 0, 9)
  for row in 0..rng.below(scale) { journal.fill(journal.shape.row_area(row), 0) }
  for _ in 0..3 {
    crowd = 1 + rng.below(3 * scale)
    gather_crowd(edit journal, crowd, [0, 0, 0, 1, 10, 25][rng.below(6)])
    if rng.below(10) == 0 { journal.compact() }

    var cells = List.filled_by(crowd, cell => cell), check_at = crowd
    match rng.below(4) {
      0 => cells.reverse()
      1 => rng.shuffle(edit cells)
      else => {}
    }

    while cells.pop() is some(cell) {
      journal.erase(cell / 2, cell % 2)
      if cells.size <= check_at {
        expect listing_steps(journal) <= 16 * (cells.size + 1) + 120
        check_at = cells.size * 2 / 3
      }
    }
  }
}

// No answer depends on this, but a gap that's left in pieces would slow listings down.
fn Journal.expect_whole_gaps(self, start: u32, end: u32) {
  var next = end
  for place in reverse Int(start)..Int(end) {
    if @links[place] > place {
      expect @links[place] == next and @gap_start(next) == place + 1
      expect @entries.slot(place) < @shape.cell_slots
      next = u32(place)
    }
  }

  if start < next { expect @gap_start(next) <= start }
}

test "links lead right across each gap, however passes, rounds and changes overlap" {
  var rng = random.new(each(0..100)), journal = empty_journal(300, 8)
  for _ in 0..60 {
    (kind, first) = (rng.below(12), rng.below(2400))
    for step in 0..1 << rng.below(9) {
      cell = (first + step * (1 + kind % 2 * 36)) % 2400
      match kind {
        0..=3 => journal.change(cell, 1)
        4..=5 => journal.erase(cell / 8, cell % 8)
        6..=7 => if rng.choice(journal.written_cells()) is some(written) {
          journal.erase(written.row, written.column)
        }
        8..=10 => journal.fill(journal.shape.row_area(cell % 300), 2)
        else => if step == 0 { journal.fill(journal.shape.column_area(cell % 8), 3) }
      }

      if rng.below(20) == 0 {
        journal.expect_whole_gaps(journal.list_from, journal.kept)
        journal.expect_whole_gaps(max(journal.list_from, journal.cursor), journal.linked)
      }
    }
  }
}

test "no listing of a few walkers is long among many fills, even during a pass" {
  var journal = empty_journal(3000, 2), passes_seen = 0
  journal.write(2999, 0, 9)
  for row in 0..2999 { journal.fill(journal.shape.row_area(row), 0) }
  for tick in 0..12_000 {
    if tick >= 5 { journal.erase((tick - 5) % 2999, 0) }
    journal.write(tick % 2999, 0, 1)
    expect listing_steps(journal) <= 120
    passes_seen += Int(journal.is_renewing())
  }

  expect passes_seen > 500
}

test "after compacting, a listing takes a few steps for each cell that it lists" (seed: u16) {
  var rng = random.new(seed), journal = empty_journal(300, 100)
  fills_per_write = rng.between(1, 100)
  for step in 0..rng.below(2000) {
    is_write = rng.below(fills_per_write) == 0
    journal.change(if is_write { rng.below(30_000) } else { 30_001 + rng.below(400) }, step)
  }

  journal.compact()

  // There may be a short gap before each cell, and one after the last.
  expect listing_steps(journal) <= 16 * journal.written_cells().size + 15
}

// The rest is for test/constant_work.sh, which measures the work of calls from each of these
// states.
pub type Start =
  | empty
  | sweeping
  | ending_a_sweep
  | out_of_spare_stamps
  | nearly_late
  | renewing_into_late
  | ending_a_pass
  | joining_gaps
  | linking

pub fn journal_at(start: Start, rows: Size, columns: Size) -> Journal<Int> {
  shape = Shape.of(rows, columns) else panic("a test's table fits")
  is_long = start is :nearly_late | :renewing_into_late | :ending_a_pass
  var journal = Journal.new(shape, 0, if is_long { 1 } else { cached_buckets })
  early = journal.entries.early_capacity()
  match start {
    :empty => {}
    :sweeping => journal.restart_sweep(0)
    :ending_a_sweep => journal.restart_sweep(journal.sweep.holders - 10)
    :out_of_spare_stamps => journal.spare_no_stamps()
    :nearly_late => write_last_cells(edit journal, early - 10)
    :renewing_into_late => start_long_pass(edit journal, early - 10)
    :ending_a_pass => start_long_pass(edit journal, 2 * early - 10)
    :joining_gaps => start_long_round(edit journal, early / 2, early / 2)
    :linking => start_long_round(edit journal, early / 2, 0)
  }

  journal
}

// Few enough stamps are spare that one whole fill makes the sweep due.
fn Journal.restart_sweep(edit self, swept: Size) {
  @sweep = Sweep.new(@sweep.holders, 100)
  for _ in 0..swept { _ = @sweep.next_holder() }
}

fn write_last_cells(edit journal: Journal<Int>, until_size: Size) {
  for place in journal.entries.size..until_size {
    journal.change(journal.shape.cells - 1 - place, 1)
  }
}

// Half of the entries are late. The first few are hidden, so the pass moves all the others.
fn start_long_pass(edit journal: Journal<Int>, cursor: Size) {
  for _ in 0..10 { journal.fill(journal.shape.row_area(0), 1) }
  write_last_cells(edit journal, 2 * journal.entries.early_capacity())
  while journal.cursor < cursor { journal.renew_one() }
  journal.quick_writes_below = 0
}

fn start_long_round(edit journal: Journal<Int>, size: Size, linked: Size) {
  write_last_cells(edit journal, size)
  while journal.linked < linked { journal.link_one() }
  journal.rounds.start()
  journal.join_before = journal.linked
  journal.quick_writes_below = 0
}

test "a long pass has still to move late entries into early places" {
  journal = journal_at(:renewing_into_late, 30, 30)
  expect 0 < journal.kept < journal.cursor < journal.entries.early_capacity() < journal.entries.size
}
