# Notes

## Open questions
- **How small is a "small" stamp?** Stamps have 32 bits here, and between whole fills a table uses
  only about four for every three cells, so a small table wraps around within a few changes. With 8
  or 16 bits, a huge table would have to renew a fixed share of its cells on each fill, which rule 4
  forbids. Nor could it remember the order of more row and column fills than it has stamps.
- **May a write allocate, if that saves memory?** No write or fill allocates, so `new` makes room
  for every value. For `Text`, lists, some arrays and large records, that room is real memory even
  while the table is sparse: 490 MB for 4,000 by 4,000 empty texts, where `u32`s take 9. The
  alternative is to make it in small pages as they're first written, which would still take constant
  time.
- **Should hidden values be dropped sooner?** They stay until their place is reused (see the last
  rule below). After 20,000 texts of 100 KB were each written and then hidden, a table with no
  written cells still held 200 MB. `compact` could drop them, if it may take the time to.

## Rules that must always hold
1. Every read gives what a plain table would, if each fill had really been carried out on it.
2. A value that a fill has hidden never comes back, however often the stamps wrap around.
3. The list of written cells has each cell that I wrote and no fill has covered since, once, with
   its latest value. It has no other cell.
4. No write or fill does work that grows with the table's size.
5. The stamps never run out: I can write and fill forever.
6. An old write that's still in effect doesn't make my listings pay for every row or column that
   I've filled since.

## Other rules
- A write is listed even if the cell already had that value, and a fill hides a write even if their
  values are equal.
- Writing again to a listed cell changes its value, and keeps its place in the list. If a fill
  covered the cell in between, it goes to the end.
- A table may have no rows or no columns. Its size never changes.
- A hidden write's value isn't dropped until a write reuses its place in the journal, nor a hidden
  fill's until the same row, column or whole is filled again, unless the table is dropped.
  `compact` doesn't drop them either.
