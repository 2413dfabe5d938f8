# refill

A scratch table whose rows, columns or entire contents can be refilled in constant time, while still
listing the cells written since. It's for searches and simulations that clear a huge table thousands
of times, and touch little of it in between.

Add it to your program with `stet add PATH/TO/THIS/FOLDER scratch/refill`.

```stet
import scratch/refill { Table }

fn main() {
  var grid = Table.new(1000, 1000, 0)
  grid.set(3, 4, 7)
  grid.set(5, 6, 8)
  grid.fill_row(3, 1)  // This hides the 7.
  Console.print("{grid.at(3, 4)}")  // 1

  for cell in grid.written() {
    Console.print("{cell.row},{cell.column} = {cell.value}")  // 5,6 = 8
  }

  grid.fill(0)  // A million cells, in a few nanoseconds.
}
```

demo/main.stet is a larger example, which searches for a knight's shortest trips.

| Call | What it does |
|-|-|
| `Table.new(rows, columns, initial, room = 0)` | Makes a table of any type that can be copied and holds no borrow, with room to undo that many changes. |
| `at(row, column)` | Reads a cell. |
| `get(row, column)` | The same, but returns none outside the table. |
| `set(row, column, value)` | Writes a cell. |
| `erase(row, column)` | Takes away a cell's write, so that it reads as the last fill that covered it. |
| `fill_row(row, value)`, `fill_column(column, value)`, `fill(value)` | Refills a row, a column or everything. |
| `is_written(row, column)` | Whether the cell was `set`, and hasn't been erased or covered by a fill since. |
| `written()` | Lists those cells, each with its `row`, `column` and `value`, oldest first. |
| `compact()` | Forgets all hidden and erased writes at once. It changes no answer. |
| `mark()`, `open_marks()` | Sets a mark, and says how many are open. |
| `undo()` | Closes the newest mark, and takes back every change since it. |
| `keep()` | Closes the newest mark, and leaves its changes in place. |
| `written_since_mark()` | Lists what `written` would, if a new table had just the changes since the newest mark. |
| `rows()`, `columns()`, `has_cell(row, column)` | The table's size. |

Rows and columns count from 0, and one that's outside the table panics, except in `get` and
`has_cell`. `new` fails with `TooLarge` if the cells, rows and columns add up to 3.2 billion or
more, or if the room is a billion or more.

## Erasing a cell
```stet
grid.fill_row(3, grass)
grid.set(3, 4, walker)

grid.erase(3, 4)  // The grass shows again, and the cell leaves the list.
grid.set(3, 5, walker)
```

- An erased cell reads as the last fill of its row, its column or everything, however many times you
  had written it. If there was none, it reads as the initial value.
- The other cells keep their values and their order. If you write the cell again, it goes to the end
  of the list.
- Erasing a cell that isn't written is fine, and alters no cell.
- Under a mark, an erase is a change like any other. Undoing it puts the cell back in its old place
  in the list.

## Going back to a mark
To try a move and take it back, give the table some room and set a mark. This is demo/queens.stet.

```stet
import scratch/refill { Table }

type Square = free | attacked | queen

// Puts a queen in each row from this one on, or else leaves the board as it was.
fn place_queens(edit board: Table<Square>, row: Int) -> Bool {
  if row == board.rows() { return true }
  for column in 0..board.columns() {
    if board.at(row, column) is not :free { continue }

    board.mark()
    board.fill_column(column, :attacked)
    board.set(row, column, :queen)
    for below in row + 1..board.rows() {
      for side in [column - (below - row), column + (below - row)] {
        if board.has_cell(below, side) { board.set(below, side, :attacked) }
      }
    }

    if place_queens(edit board, row + 1) {
      board.keep()
      return true
    }

    board.undo()
  }

  false
}

fn main() {
  // The first mark has to outlast eight queens, at up to nine changes each.
  var board = Table.new(8, 8, Square.free, room: 72)
  if place_queens(edit board, 0) {
    for cell in board.written() {
      if cell.value is :queen { Console.print("{cell.row},{cell.column}") }
    }
  }
}
```

- After `undo`, each cell reads as it did at the mark, and the same cells are written, in the same
  order. Undoing a fill is the only way that a value it hid comes back.
- Marks nest to any depth, and undoing one also takes back what newer ones kept. A copy of the table
  has its own marks.
- Each write, erase and fill is one change, even if it alters no cell. `compact` isn't one. Undone
  changes no longer count, but kept ones do.
- A change never fails for lack of room. Instead, a mark expires as soon as there are more changes
  since it than the room, and stays expired. Newer marks are good until they expire in turn.

These calls can fail with a `MarkError`, as in `board.undo() catch :expired { … }`.

| Call | If the newest mark has expired | If no mark is open |
|-|-|-|
| `undo()` | Fails with `:expired`, and closes the mark as `keep` does. | Fails with `:no_mark`. |
| `keep()` | Succeeds. | Fails with `:no_mark`. |
| `written_since_mark()` | Fails with `:expired`, and leaves the mark open. | Fails with `:no_mark`. |

## How it works
Each write and each fill gets the next stamp, and a read takes the newest of four: the cell's, its
row's, its column's and the whole table's. Before the stamps run out, each change also renews up to
eight old ones. What's still in effect gets the lowest free stamp, in the same order, and what's
hidden loses its stamp. Then the stamps wrap around. A whole fill retires every stamp at once, and
those are renewed in the same small steps before they could come round again.

An erase takes no stamp. It blanks the cell's write, which leaves the newest of the three fills, and
takes the same small steps to clear such blanks away.

A sparse table's writes are found through a small index that stays in the cache. The large one, with
an item for each cell, is only touched once the table remembers about one change for every 32 cells.

A listing jumps over the fills, blanks and hidden writes that lie between the writes in effect. An
erase mends the links that it follows at once, and gaps.stet keeps them up to date a few at a time
for everything else. Start at journal.stet for the details.

Changes under a mark wait in a ring that's the size of the room, and reads look there first. They
only go on to get their stamps once no mark can undo them. So an undo just drops them from the ring.
Start at timeline.stet for that.

## What it costs
- Reads, writes, erases and fills take constant time on every call, and not just on average, with or
  without marks. Finding a cell usually takes one step, and at worst 156.
- `erase` never allocates. In bench/unusual.stet, a walker's erase, its write and its share of a
  listing take about 25 ns in all, or 30 ns if the rows have been filled.
- `written` takes time for the cells that it lists, however old they are. It usually steps through a
  few changes for each, and up to a hundred or so besides. Where fills, erased cells or hidden
  writes are mixed in among the cells, that can rise to about 16 for each. It doesn't grow with the
  table's size, with the rows and columns that were filled or with how long you've run, and you
  needn't call `compact`.
- Erases tidy up after themselves. However many cells you erase, in whatever order and however
  often, even the very next listing doesn't pay for them.
- After row or column fills hide a great many writes at once, `written` still steps over them for a
  while. Any later writes, erases or fills put that right, even rewrites of one cell or changes that
  you undo. That takes no more of them than about the number that were hidden, and often far fewer.
  A `fill` or a `compact` ends it at once.
- A list from `written` or `written_since_mark` holds at most about twice the memory that its cells
  need, or room for a handful if that's more. A cell needs 16 bytes and its value. So you can keep
  as many lists as you like. The call itself may use more until it returns.
- `compact` steps through all the changes that are still remembered, which include each row's and
  column's last fill. Right after it, `written` steps through at most 16 changes for each cell that
  it lists, and 15 more.
- `new` sets aside all the memory, which for each cell is about 15 bytes and 1⅓ optional values, and
  for each row and column a value more. Most of it is never touched while the table is sparse, if
  the values are numbers, variants, optionals or small records of those.
- For values that own memory, such as `Text` or a `List`, `new` touches the room for all of them, so
  4,000 by 4,000 empty texts take 490 MB. It may do the same for arrays, and for records of over 64
  bytes. It also copies `initial` many times: once for every 32 cells of a huge table, and more
  often for a smaller one. So in a huge table, keep an index into a list of such values.
- Hidden and erased values can stay in memory, even after `compact`. Such a write's value isn't
  dropped until another write reuses its room, nor a hidden fill's until the same row, column or
  whole is filled again. Dropping the table drops them all.

bench/load.stet uses a table of 4,000 by 4,000 `u32`s in three ways, and peaks at 9 MB. To run it,
use `stet build bench/load.stet -o tmp/load && tmp/load`. These times are the best of several runs
on a shared machine, where a typical run took half as long again.

| Use | Time |
|-|-:|
| 20,000 searches that each refill the table, and write and list 2,000 cells | 0.62 s |
| 50,000 ticks that each write 50 cells, refill a row and list 1,000 cells | 0.17 s |
| 50 million reads, writes and fills at random places | 0.81 s |

These are the times to clear a table of `u32` and then read and write 900 cells of it, from
bench/main.stet. A small or densely used table is better off as a plain list. bench/unusual.stet
times some other uses.

| Size | A plain list | This table |
|-|-:|-:|
| 100 by 100 | 0.7 µs | 4 µs |
| 1,000 by 1,000 | 180 µs | 4 µs |
| 10,000 by 10,000 | 60,000 µs | 8 µs |

package.counts tells the compiler which paths are common. After you change the table's code, make
it again with `stet build bench/load.stet --profile --for-package -o tmp/load -- tmp/load`.

### What marks cost
- `mark` takes constant time on average, and may allocate. An open mark takes up to 5 bytes.
- `undo`, `keep` and `written_since_mark` take time for the changes since their mark at most. They
  don't pay for the table's size, the cells that a fill covered, or older writes. `keep` takes
  constant time, unless it leaves no good mark open.
- While a mark is still good, `written` also steps through the changes since the oldest good one,
  and the writes that those hid or erased. `compact` doesn't end that.
- Once a mark has expired, listings stop paying for it within a room's worth of further changes,
  even if those are under newer marks. You needn't close it.
- Reads and writes are a few times slower under a mark. In bench/unusual.stet, reading a cell,
  writing it and undoing that take about 25 ns in all.
- With a room of 0, a table sets aside nothing for marks, and pays at most about a tenth in speed
  for them. So does one with room, while no mark is open.
- With any room, `new` also sets aside 12 bytes and an optional value for each change, and 4 bytes
  for each cell, row and column. For numbers, the first part is only touched as far as the most
  changes that there have been under a mark at once, and 4 of its bytes only if you erase there. The
  second is touched a page at a time, around the cells that you use under a mark.
- For values that own memory, `new` touches all of the room. So does copying a table of any type.

## What's proved
These hold for every size of table and of room, after any number of calls, and with marks open too.
The claims are on the calls in refill.stet, and proved.stet has laws about whole histories of them.
- Every read matches a plain table on which each fill was really carried out.
- An erased cell reads as the last fill that covered it, or else the initial value. It stays off the
  list until it's written again or the erase is undone. An erase alters no other cell, and none at
  all if its cell wasn't written.
- A value that's gone from a cell doesn't reappear there until a write or a fill puts it back, an
  erase uncovers it as the cell's last fill, or an undo takes back the change that removed it,
  however often the stamps wrap around.
- `written` lists exactly the cells that were written and not covered or erased since, once each,
  with their current values, and `is_written` agrees with it. They're in the order of each cell's
  first write since it was last covered or erased.
- `undo` either puts back exactly what the table showed at the mark, with its list in the same
  order, or fails and alters no cell. `mark` and `keep` alter none.
- What a table shows depends only on the changes that haven't been undone. So an undone change never
  shows again, and running out of room loses none.
- A mark expires exactly when there are more changes since it than the room, and stays expired.
  `undo`, `keep` and `written_since_mark` fail and close marks just as "Going back to a mark" says.
- `written_since_mark` gives the list that a new plain table would, after the changes since the
  mark.
- You can write, erase and fill forever, however long a mark stays open: the stamps never run out.
  No call panics, unless it names a row or a column outside the table.
- A write, an erase or a fill allocates nothing, and takes at most one turn of upkeep, or two while
  a mark is open. A turn renews at most eight stamps, takes at most eight steps of tidying the
  listing's links, and stamps at most one change that was waiting under a mark. Finding a cell takes
  at most 156 steps.
- `undo` and `keep` go through no more changes than there are since their mark.
- `compact` changes no answer and no mark, and no call changes the table's size or its room.
- `new` fails exactly when the table or its room is too large. Every cell of a new table reads as
  the initial value, and none counts as written.
- `get` returns none exactly when the cell is outside the table, and otherwise what `at` does.
- No read, change or listing loops forever.

Where the proofs stop:
- They're checked for `Int` and `u32` values, and the laws about histories for `Int`. The code never
  looks inside a value, and texts and optionals are tested.
- The limits on work count only the steps that they name, and wouldn't see a slow loop of another
  kind. So constant time as a whole is only tested.
- No proof limits the time or the memory that a listing takes. That it doesn't pay for erased cells,
  hidden writes, old fills or expired marks is only tested.
- If your values own memory, a change may also free one old value. Running out of memory isn't
  covered.

Rows and columns are checked at run time, wherever your program can't prove that they're inside the
table.

### In your own claims
A claim of yours can use any of the calls that read. But if it uses `is_written` or a listing, your
program has to make that call somewhere too, or `stet prove` says that it "assumes a claim that
isn't confirmed". `holds_write(row, column)` means the same as `is_written`, and needs no such call.
To say that an undo has put a table back, write `grid.looks_like(old grid)`.
`ground(row, column)` is what a cell would read if it were erased, as an optional.

### With `must not panic`
A program that has `must not panic` can make every call, as long as it proves that its rows and
columns are inside the table, or uses `get`. Its release then proves again, for each of its own
types of value, that the table can't panic. That takes a minute or two for each, the first time.
Commit the proofs/found/ that it makes. A program without that line has nothing to prove.

slow/must_not_panic.sh releases such a program, for `Int` and `Text`. CI doesn't run it, so do that
after you change a claim. journal_spec.stet says what to avoid.

## What's only tested
- That no read, write, erase or fill does work that grows with the table. test/constant_work.sh
  counts the work of 900 calls on tables with two million rows or columns, and allows less than one
  loop over those would take. It starts them in nine states, which include the middle and the end of
  a sweep and of a long pass of renewal, and both halves of a long round of tidying. It repeats
  three of them under a mark. Erases are counted from seven of those states, and under a mark.
- What marks cost. test/mark_work.sh counts the work of tries on a map of a million written cells,
  in a full room of a million under 100,000 marks, and late in a long run under an expired mark.
  Each may take only a quarter more than a small or an early one.
- That `compact` really forgets what's hidden, and that a whole fill empties the journal. No answer
  depends on either.
- What a listing costs. It's proved that its jumps miss no write, but not that they go far.
  test/listing_work.sh counts the work of rolling windows with lasting writes, by rows, by columns
  and by both, and of listings after `compact`. A far larger table or a far longer run may take only
  a quarter more. test/erase_work.sh does the same for walkers that erase their tracks: late in a
  long run, under an expired mark, among 200,000 filled rows, and just after a million erases.
- That listings recover. test/crowd_work.sh counts their work after crowds of millions are erased,
  test/hidden_work.sh after hidden writes and then only rewrites, and slow/expired_mark.sh, which CI
  doesn't run, after a mark with a room of a million expires. journal.tests and refill.tests draw
  smaller cases of each kind.
- The memory that a list holds. tests/memory.tests limits it for drawn uses, and test/playback.sh
  measures programs that keep a million lists.
- When a pass of renewal is put off. Times are only measured.

The proved rules are tested too. tests/model.tests compares small tables with plain ones, with and
without marks, and test/large.sh does so without marks or erases for up to 16 million cells.
test/crowded.sh fills one bucket of the index to its limit. slow/wrap.sh, which CI doesn't run, uses
up all 2³² stamps twice: once with old stamps in the rows and columns, and once in the index.
test/sparse_memory.sh checks that sparse tables of eleven kinds of value take under 2 bytes of real
memory for each cell, as does one with the largest room.
