#!/bin/sh
# Checks that a listing doesn't pay for all the cells that were erased before it.
set -e
. test/counting.sh

early=$(average tests/erase.tests "walk(4000, 1000, N)" 100 200)
late=$(average tests/erase.tests "walk(4000, 1000, N)" 2900 3000)
compare "Late ticks of a thousand walkers" "$early" "$late"

early=$(average tests/erase.tests "walk(4000, 100, N, 500)" 100 200)
late=$(average tests/erase.tests "walk(4000, 100, N, 500)" 2900 3000)
compare "Late ticks under an expired mark" "$early" "$late"

# slow/expired_mark.sh does this with a room of a million.
for marks_ticks in false true; do
  without=$(average tests/erase.tests "walk_in_room(100_000, false, $marks_ticks, N)" 110 210)
  with=$(average tests/erase.tests "walk_in_room(100_000, true, $marks_ticks, N)" 110 210)
  compare "Ticks after a mark expired, with their own: $marks_ticks" "$without" "$with"
done

# These ticks include whole passes of renewal, even on the large table.
small=$(average tests/erase.tests "walk_on_filled_rows(2000, 0, N)" 0 30000)
large=$(average tests/erase.tests "walk_on_filled_rows(200_000, 0, N)" 0 30000)
compare "Ticks among 200,000 filled rows" "$small" "$large"

for crowd in 50_000 1_000_000; do
  large=$(average tests/erase.tests "walk_on_filled_rows(200_000, $crowd, N)" 0 100)
  compare "The first ticks after $crowd cells were erased" "$small" "$large"
done
