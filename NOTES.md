# Notes

## Rules that must always hold
1. Every read gives what a plain table would, if each fill had really been carried out on it.
2. A value that a fill has hidden never comes back, however often the stamps wrap around, unless I
   undo that fill.
3. The list of written cells has each cell that I wrote, and haven't erased or covered with a fill
   since, once, with its latest value. It has no other cell.
4. No write, erase or fill does work that grows with the table's size or its room, and none
   allocates.
5. The stamps never run out: I can write, erase and fill forever, however long a mark stays open.
6. An old write that's still in effect doesn't make my listings pay for every row or column that
   I've filled since. As I go on writing, they stop paying for erased cells, hidden writes and
   expired marks, without my compacting.
7. An undo either puts back exactly what the table showed at the mark, with its list in the same
   order, or fails and alters no cell.
8. A change that I've undone never shows again, and running out of room never loses a change.
9. An erased cell reads as the last fill that covered it, or as the initial value if none has. It
   stays off the list until I write it again, unless I undo the erase.
10. Erasing a cell alters no other cell, and leaves the others in the same order.
11. A list takes memory only in proportion to its cells.

## Other rules
- A write is listed even if the cell already had that value, and a fill hides a write even if their
  values are equal.
- Writing again to a listed cell changes its value, and keeps its place in the list. If a fill
  covered the cell in between, or I erased it, it goes to the end.
- Erasing a cell that isn't written alters no cell. Erasing outside the table panics.
- A table may have no rows or no columns. Its size and its room never change.
- A table has room to undo some number of changes, which is 0 unless I ask for more. A billion or
  more is refused as too large.
- Each write, erase and fill is one change, even if it alters no value or erases a cell that isn't
  written. Compacting isn't one. Undone changes no longer count, but kept ones do. Undoing an erase
  puts the cell back in its old place in the list.
- Marks nest to any depth. Undo closes the newest and takes back every change since it. Keep closes
  it and leaves them, for an older mark's undo to take back. A copy of a table has its own marks.
- The list since the newest mark is the one that a new table would give after just those changes.
- A mark expires as soon as there are more changes since it than the room, and stays expired. It's
  still open, and keeping it succeeds. Undoing it fails, and otherwise acts as keep does. Listing
  since it fails, and leaves it open.
- With no mark open, undo, keep and that listing fail with a different error, and change nothing.
- Undo, keep and that listing take work only for the changes since their mark. While a mark is still
  good, the full list may also pay for the changes since the oldest good one, and for the writes
  that those hid or erased. It stops paying for an expired mark within a room's worth of changes.
