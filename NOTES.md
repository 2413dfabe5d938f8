# Notes

## Rules that must always hold
1. Every read gives what a plain table would, if each fill had really been carried out on it.
2. A value that a fill has hidden never comes back, however often the stamps wrap around.
3. The list of written cells has each cell that I wrote and no fill has covered since, once, with
   its latest value. It has no other cell.
4. No write or fill does work that grows with the table's size, and none allocates.
5. The stamps never run out: I can write and fill forever.
6. An old write that's still in effect doesn't make my listings pay for every row or column that
   I've filled since.

## Other rules
- A write is listed even if the cell already had that value, and a fill hides a write even if their
  values are equal.
- Writing again to a listed cell changes its value, and keeps its place in the list. If a fill
  covered the cell in between, it goes to the end.
- A table may have no rows or no columns. Its size never changes.
