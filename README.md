# refill

A scratch table whose rows, columns or entire contents can be refilled in constant time, while still
listing the cells written since. It's for searches and simulations that clear a huge table thousands
of times, and touch little of it in between.

Add it to your program with `stet add PATH/TO/THIS/FOLDER scratch/refill`.

```stet
import scratch/refill { Table }

fn main() {
  var grid = Table.new(1000, 1000, 0)
  grid.set(3, 4, 7)
  grid.set(5, 6, 8)
  grid.fill_row(3, 1)  // This hides the 7.
  Console.print("{grid.at(3, 4)}")  // 1

  for cell in grid.written() {
    Console.print("{cell.row},{cell.column} = {cell.value}")  // 5,6 = 8
  }

  grid.fill(0)  // A million cells, in a few nanoseconds.
}
```

demo/main.stet is a larger example, which searches for a knight's shortest trips.

| Call | What it does |
|-|-|
| `Table.new(rows, columns, initial)` | Makes a table of any type that can be copied and holds no borrow. |
| `at(row, column)` | Reads a cell. |
| `get(row, column)` | The same, but returns none outside the table. |
| `set(row, column, value)` | Writes a cell. |
| `fill_row(row, value)`, `fill_column(column, value)`, `fill(value)` | Refills a row, a column or everything. |
| `is_written(row, column)` | Whether the cell was `set`, and no fill has covered it since. |
| `written()` | Lists those cells, each with its `row`, `column` and `value`, oldest first. |
| `compact()` | Forgets all hidden writes at once. It changes no answer. |
| `rows()`, `columns()`, `has_cell(row, column)` | The table's size. |

Rows and columns count from 0, and one that's outside the table panics, except in `get` and
`has_cell`. `new` fails with `TooLarge` if the cells, rows and columns add up to 3.2 billion or more.

## How it works
Each write and each fill gets the next stamp, and a read takes the newest of four: the cell's, its
row's, its column's and the whole table's. Before the stamps run out, each change also renews up to
eight old ones. What's still in effect gets the lowest free stamp, in the same order, and what's
hidden loses its stamp. Then the stamps wrap around. core/journal.stet has the details.

## What it costs
- Reads, writes and fills take constant time on every call, and not just on average.
- `written` steps through the changes since the last `fill`, less those that renewal has forgotten.
  If row or column fills have hidden a great many writes and you'll list often, call `compact` once.
  That steps through all the changes that are still remembered.
- `new` sets aside all the memory, which for each cell, row and column is 9⅓ bytes and 1⅓ values.

These are the times to clear a table of `u32` and then read and write 900 cells of it, from
`stet build bench/main.stet -o tmp/bench && tmp/bench`. A small or densely used table is better off
as a plain list.

| Size | A plain list | This table |
|-|-:|-:|
| 100 by 100 | 0.5 µs | 7 µs |
| 1,000 by 1,000 | 170 µs | 7 µs |
| 10,000 by 10,000 | 43,000 µs | 15 µs |

## What's proved
These hold for every size of table, and any number of changes.
- Every read matches a plain table on which each fill was really carried out.
- A value that's gone from a cell doesn't reappear there until a write or a fill puts it back.
- `written` lists exactly the cells that were written and not covered since, once each, with their
  current values.
- A write or a fill renews at most eight stamps, and allocates nothing.
- The stamps never run out. No call panics, unless it names a row or a column outside the table.

The proofs are checked for tables of Int, and the code never looks inside a value. If your values
own memory, a change may also free one old value. Running out of memory isn't covered.

## What's only tested
- The order of `written`, that `compact` really forgets what's hidden, and tables of other types.
- Time. A write or a fill has no loop but that renewal, which the benchmark bears out and no proof
  says. `written` and `compact` are only proved to end.

Rows and columns are checked at run time, wherever your program can't prove that they're inside the
table.
