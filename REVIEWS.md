# Reviews
Both bugs below have since been fixed, and the owner has answered all four questions. NOTES.md and
README.md say what holds now.

## 2027-01-09, after "Erase one cell" (fa26f44)
I found no wrong answer, panic or lost data, and one bug in what a listing costs.

### What I tried
All of these were from callers that aren't committed.
- 12 million random steps against a plain table, with writes, erases, fills, nested marks, `compact`
  and copies, and rooms from 0 to 500. They used 13 types of value, which included nested optionals,
  an empty record, a recursive variant and a large record that holds a text.
- Empty tables, 56,567 by 56,567 with the largest room, sizes just over and far over the limits, and
  erasing outside the table with and without a mark.
- An importer's own claims with `ground`, `holds_write` and `looks_like`, which were proved.
- The steps that listings take, counted in a scratch copy, for 1,500 random mixes of fills, crowds
  and walkers, and 1,000 runs over sizes of crowd. The times below are from the committed code.

I didn't run the gate or the scripts in slow/.

### Bug: after some crowds are erased, listings still pay for them
It's minor, since the answers are right, and it takes a very tall table to cost seconds.

```stet
var grid = Table.new(rows, columns, 0)
grid.set(rows - 1, 0, 9)
for row in 0..rows - 1 { grid.fill_row(row, 2) }
for cell in 0..crowd { grid.set(cell / columns, cell % columns, 1) }
for cell in reverse 0..crowd { grid.erase(cell / columns, cell % columns) }

for tick in 0..ticks {
  grid.erase(0, tick % columns)
  grid.set(0, (tick + 1) % columns, 1)
  _ = grid.written()  // Two cells.
}
```

**What's right.** The ticks should take about as long for any crowd. README.md says that in steady
use a listing's time doesn't grow with the table, the filled rows or the erased cells, that you
needn't call `compact`, and that erases tidy up after themselves. Without marks, the only exception
that it gives is for writes that fills hid, and there are none here. test/erase_work.sh checks the
first ticks after just such a crowd, but only for two sizes of it.

**What it did.**

| Table | Ticks | Crowd | Time for the ticks | Crowd | Time for the ticks |
|-|-:|-:|-:|-:|-:|
| 200,000 by 50 | 50,000 | 400,000 | 5 ms | 401,000 | 56 ms |
| 1,000,000 by 10 | 50,000 | 2,000,000 | 10 ms | 2,001,000 | 4 s |
| 4,000,000 by 4 | 150,000 | 8,000,000 | 45 ms | 8,001,000 | 63 s |

- The project's own count shows it too. `walk_on_filled_rows(200_000, 401_000, 100)` in
  tests/erase.tests takes 412,000 units of work a tick, against 10,300 for a crowd of 400,000.
- It wears off as the walker moves, but not if you only list. On the last table, each of 10,000
  listings of one cell took 1.5 ms, against 0.1 µs. `compact` ended it on the first table.
- Other sizes do it too. On 1,000,000 by 10, with a crowd of 1,900,000 that came and went three
  times, 50,000 ticks took 5 ms after the first, 11 ms after the second and 1.7 s after the third.
- The crowds above that were slow were erased newest first. On the first table, oldest first and a
  random order were quick. On 4,000 by 4,000, the worst listing that I saw took under 1 µs.

### For the owner to decide
README.md or NOTES.md allows each of these, but they could hurt a user.
1. **Should a mark that's left open slow every listing, even once it has expired?** The ticket's
   case 6 takes 0.08 s with a room of a million. With one `mark()` before it, it takes 13 to 24 s,
   though that mark expires at tick 500 and can never be undone.
2. **Should listings recover sooner after fills hide a great many writes?** On 4,000 by 4,000, write
   (3,999, 0) and every cell of the first 1,000 rows, and then fill those rows. 2,000 ticks of one
   walker, which each list two cells, then take 13 to 19 s. Rewriting one cell on each tick is as
   slow. After a `compact`, the walker takes 3 ms.
3. **Should an erase or `compact` free the value?** I wrote 1,000 texts of 1 MB, erased them all and
   compacted. The list was empty, and the table still held the whole gigabyte.
4. **Should erasing a cell that isn't written use up room?** This is the open question in NOTES.md.
   A caller who erases more cells than the room, just in case, loses the undo with no cell changed.

## 2027-01-09, a second look at the same code (c90d2c9)
I found no wrong answer, and one bug in the memory that a listing holds, which can end a program.

### What I tried
I looked where the review above didn't, from callers that aren't committed.
- Erases, fills and nested marks against a plain model, while the stamps really wrapped around (4.5
  billion writes). The same at the edges of the largest square, tall and wide tables, between whole
  fills that each hid 20 to 60 million writes.
- Texts that were read from a table and given back to it, erasing while looping over a listing, a
  table of tables, a constant table with an open mark, copies in four tasks, and values of 64 KB.
- Both scripts in slow/, which pass. Importers with `must not panic` were also released for seven
  more types of value, and for `Int` with each of three other `must` lines.
- README.md's two whole programs, and an importer's `stet run`, `stet test` and `stet prove`. The
  gap that it names for a claim that uses `is_written` is just as it says.
- The steps that listings take, counted in a scratch copy, in 4,000 random runs with and without
  marks. All recovered from a hidden crowd as fills went on, and met the limit given for `compact`.
  One list of 134 cells averaged 1,735 steps, which is more than README.md says, but harmless.
- Blocks of cells in tables of awkward widths, which took 3 to 11 ns a cell.

I didn't run the gate.

### Bug: a short listing holds far more memory than its cells need
This records a simulation, to play it back later. Each list has two cells.

```stet
var grid = Table<T>.new(side, side, value)
var frames = List<List<WrittenCell<T>>>()
grid.set(side - 1, 0, value)
for row in 0..side - 1 { grid.fill_row(row, value) }

for tick in 0..ticks {
  grid.erase(0, tick % side)
  grid.set(0, (tick + 1) % side, value)
  frames.push(grid.written())
}
```

**What's right.** A list of two cells should take about the memory of two cells. "What it costs" in
README.md names no other cost for it, and rule 6 in NOTES.md says that an old write doesn't make
listings pay for the rows that were filled since. The last column is the same program with
`grid.written().map(cell => cell)`, which gives the same lists.

**What it did.** These are the peaks of real memory, on a machine with 24 GB.

| `T` | Side | Ticks | As above | With `map` |
|-|-:|-:|-:|-:|
| `Int` | 4,000 | 1,000,000 | 3,998 MB | 72 MB |
| `[Int; 32]` | 1,000 | 10,000 | 4,850 MB | 351 MB |
| `[Int; 32]` | 1,000 | 20,000 | 9,368 MB | not run |
| `[Int; 32]` | 1,000 | 100,000 | ended with no answer | 418 MB |

- The last would need about 45 GB at that rate. I didn't see whether the system killed it or my
  limit of 100 s did.
- Without the old write, the first takes 55 MB and the second 347 MB. With the old write and no
  fills at all, the first still takes 924 MB.
- The large values' cost depends on the machine. With transparent huge pages turned off for the
  process, the second took 390 MB, which is still about 4 KB a list.
- It only hurts a program that keeps many lists.

The bug and the four questions in the review above are still open.
