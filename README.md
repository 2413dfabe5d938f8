# refill

This is a scratch table whose rows, columns or entire contents can be refilled in constant time,
while still listing the cells written since. It's for searches and simulations that clear a huge
table thousands of times, and touch little of it in between. It can also undo changes.

A plain list is better if the table is small, or if you use most of its cells between clears. These
are the times to clear a table of `u32`, and then read and write 900 of its cells.

| Size | A plain list | This table |
|-|-:|-:|
| 100 by 100 | 0.7 µs | 4 µs |
| 1,000 by 1,000 | 180 µs | 4 µs |
| 10,000 by 10,000 | 60,000 µs | 8 µs |

## Getting started
Add it to your program with `stet add PATH/TO/THIS/FOLDER scratch/refill`.

```stet
import scratch/refill { Table }

fn main() {
  var grid = Table.new(1000, 1000, 0)
  grid.set(3, 4, 7)
  grid.set(5, 6, 8)
  grid.fill_row(3, 1)  // This hides the 7.
  Console.print("{grid.at(3, 4)}")  // 1

  for cell in grid.written() {
    Console.print("{cell.row},{cell.column} = {cell.value}")  // 5,6 = 8
  }

  grid.fill(0)  // This clears a million cells in a few nanoseconds.
}
```

demo/main.stet is a larger example, which searches for a knight's shortest trips.

## What's proved
These hold for every size of table and of room, after any number of calls.
- Every read matches a plain table on which each fill was really carried out. A value that a fill
  hid doesn't come back unless you undo that fill.
- `written` lists exactly the cells that were written and not covered or erased since, once each,
  with their current values and in the order given below.
- Erases and marks give the answers and errors that are described below. In particular, `undo`
  either puts back exactly what the table showed, or fails and alters no cell. `compact` changes no
  answer.
- You can write, erase and fill forever. No call panics, unless it names a row or a column outside
  the table, and no read, change or listing loops forever.
- A write, an erase or a fill allocates nothing. It finds its cell in at most 156 steps, and takes
  at most 32 steps of renewing and tidying the table's records. `undo` and `keep` go through no more
  changes than there are since their mark.

The proofs are checked for `Int` and `u32` values, and those about whole runs of calls for `Int`.
They don't cover running out of memory.

## What's only tested
- Reads and changes take constant time as a whole. The proofs count only certain kinds of step.
- Listings and marks take the time and memory that are given below, and a sparse table takes little
  memory. The times in the table above are only measured.
- Other types of value work too, such as texts and optionals. The code never looks inside a value.

## The calls
| Call | What it does |
|-|-|
| `Table.new(rows, columns, initial, room = 0)` | Makes a table of any type that can be copied and holds no borrow, with room to undo that many changes. |
| `at(row, column)` | Reads a cell. |
| `get(row, column)` | Does the same, but returns none outside the table. |
| `set(row, column, value)` | Writes a cell. |
| `erase(row, column)` | Takes away the cell's write, if it has one. It then reads as the last fill that covered it, or else as `initial`. |
| `fill_row(row, value)`, `fill_column(column, value)`, `fill(value)` | Refills a row, a column or everything. |
| `is_written(row, column)` | Says whether the cell was `set`, and hasn't been erased or covered by a fill since. |
| `written()` | Lists those cells, each with its `row`, `column` and `value`, oldest first. Writing again to a listed cell keeps its place. |
| `compact()` | Forgets all hidden and erased writes at once. You never have to call it. |
| `mark()`, `open_marks()` | Sets a mark, and says how many are open. |
| `undo()` | Closes the newest mark, and takes back every change since it. |
| `keep()` | Closes the newest mark, and leaves its changes in place. |
| `written_since_mark()` | Lists what `written` would, if a new table had just the changes since the newest mark. |
| `rows()`, `columns()`, `has_cell(row, column)` | Give the table's size, which never changes. |

Rows and columns count from 0, and one that's outside the table panics, except in `get` and
`has_cell`. `new` fails with `TooLarge` if the cells, rows and columns add up to 3.2 billion or
more, or if the room is a billion or more.

## Going back to a mark
To try a move and take it back, give the table some room and set a mark, as demo/queens.stet does.

```stet
import scratch/refill { Table }

fn main() {
  var grid = Table.new(8, 8, 0, room: 100)
  grid.set(2, 2, 7)
  grid.mark()
  grid.fill_row(2, 1)
  grid.undo()
  Console.print("{grid.at(2, 2)}")  // 7
}
```

- After `undo`, each cell reads as it did at the mark, and the list is in the same order.
- Marks nest to any depth, and undoing one also takes back what newer ones kept. A copy of the table
  has its own marks.
- Each write, erase and fill is one change, even if it alters no cell. `compact` isn't one. Undone
  changes no longer count, but kept ones do.
- A change never fails for lack of room, and the room never grows. Instead, a mark expires as soon
  as there are more changes since it than the room, and stays expired.

These calls can fail with a `MarkError`, as in `grid.undo() catch :expired { … }`.

| Call | If the newest mark has expired | If no mark is open |
|-|-|-|
| `undo()` | Fails with `:expired`, and closes the mark as `keep` does. | Fails with `:no_mark`. |
| `keep()` | Succeeds. | Fails with `:no_mark`. |
| `written_since_mark()` | Fails with `:expired`, and leaves the mark open. | Fails with `:no_mark`. |

## What it costs
### Time
- Reads, writes, erases and fills take constant time on every call, which is usually tens of
  nanoseconds at most. Reads and writes are a few times slower under a mark.
- `written` takes time for the cells that it lists, and not for the table's size, old fills or
  erased cells. It takes up to about 16 steps for each cell, and a hundred or so besides.
- After row or column fills hide a great many writes at once, `written` still steps over them. That
  ends within about as many further changes of any kind, or at once with a `fill` or a `compact`.
- `compact` takes time for all the changes that the table remembers, which include each row's and
  column's last fill.
- `mark` takes constant time on average, and may allocate. `undo`, `keep` and `written_since_mark`
  take time for the changes since their mark at most.
- Until a mark expires, `written` also pays for the changes since it, and for the writes that those
  hid or erased, even after `compact`. Once it has expired, that ends within a room's worth of
  further changes, whether or not you close it.

### Memory
- `new` sets aside about 15 bytes and 1⅓ optional values for each cell, and a value more for each
  row and column. With any room, it adds 4 bytes for each of those, and 12 bytes and an optional
  value for each change of room. An open mark takes up to 5 bytes.
- Most of that is never touched while the table is sparse, if the values are numbers, variants,
  optionals or small records of those. Copying a table touches all of it.
- If the values own memory, as a `Text` or a `List` does, `new` touches the space for all of them,
  so 4,000 by 4,000 empty texts take 490 MB. Arrays and records of over 64 bytes may do the same.
  `new` also copies `initial` at least once for every 32 cells. So in a huge table, keep an index
  into a list of such values.
- Hidden and erased values can stay in memory, even after `compact`, until a later change reuses
  their space and frees them, or you drop the table.
- A list holds at most about twice the memory that its cells need, at 16 bytes and a value each, or
  a handful of cells' worth if that's more. The call may use more until it returns.

## In your own proofs
Your claims can use any call that reads, and the terms in claim_terms.stet. For example,
`grid.looks_like(old grid)` says that an undo has put a table back. If a claim uses `is_written` or
a listing, your program has to make that call too, or `stet prove` says that it "assumes a claim
that isn't confirmed". `holds_write` means the same as `is_written`, and needs no such call.

A program with `must not panic` can make every call, if it proves that its rows and columns are
inside the table. Its first release then takes a minute or two for each type of value, so commit the
proofs/found/ that it makes.

To work on the package itself, start with DEVELOPING.md.
