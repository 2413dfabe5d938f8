# Notes

## Rules that must always hold
1. Every read gives what a plain table would, if each fill had really been carried out on it. So a
   value that a fill has hidden never comes back, however often the stamps wrap around, unless I
   undo that fill.
2. The list of written cells has each cell that I wrote, and haven't erased or covered with a fill
   since, once, with its latest value. It has no other cell.
3. An erased cell reads as the last fill that covered it, or as the initial value if none has. It
   stays off the list until I write it again or undo the erase. The other cells keep their values
   and their order.
4. An undo either puts back exactly what the table showed at the mark, with its list in the same
   order, or fails and alters no cell. What it took back never shows again, and running out of room
   never loses a change.
5. No write, erase or fill does work that grows with the table's size or its room, and none
   allocates.
6. The stamps never run out: I can write, erase and fill forever, however long a mark stays open.
7. An old write that's still in effect doesn't make my listings pay for every row or column that
   I've filled since. As I go on writing, they stop paying for erased cells, hidden writes and
   expired marks, without my compacting.
8. A list takes memory only in proportion to its cells.

## Other rules
- A write is listed even if the cell already had that value, and a fill hides a write even if their
  values are equal.
- A table may have no rows or no columns.
