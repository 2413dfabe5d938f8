#!/bin/sh
# Checks that a listing doesn't pay for all the cells that were erased before it.
# `stet eval` counts work exactly, so this doesn't depend on the machine.
set -e

# A call that fails or runs out of time gives no number, and that stops the script.
work() {
  stet eval tests/erase.tests --for 2m --cost "$1.has_cell(0, 0)" |
    sed -n '/=> true$/ { n; s/.* \([0-9]*\) units of work.*/\1/p; }' | grep .
}

# The average work of one more tick, as the N in a call goes from one number to another.
average() {
  before=$(work "$(echo "$1" | sed "s/N/$2/")")
  after=$(work "$(echo "$1" | sed "s/N/$3/")")
  echo $(((after - before) / ($3 - $2)))
}

# The second amount may be a quarter more than the first.
compare() {
  echo "$1: $3 units of work each, against $2"
  test "$3" -gt 0
  test "$3" -le $(($2 * 5 / 4))
}

early=$(average "walk(4000, 1000, N)" 100 200)
late=$(average "walk(4000, 1000, N)" 2900 3000)
compare "Late ticks of a thousand walkers" "$early" "$late"

early=$(average "walk(4000, 100, N, 500)" 100 200)
late=$(average "walk(4000, 100, N, 500)" 2900 3000)
compare "Late ticks under an expired mark" "$early" "$late"

# slow/expired_mark.sh does this with a room of a million.
for marks_ticks in false true; do
  without=$(average "walk_in_room(100_000, false, $marks_ticks, N)" 110 210)
  with=$(average "walk_in_room(100_000, true, $marks_ticks, N)" 110 210)
  compare "Ticks after a mark expired, with their own: $marks_ticks" "$without" "$with"
done

# These ticks include whole passes of renewal, even on the large table.
small=$(average "walk_on_filled_rows(2000, 0, N)" 0 30000)
large=$(average "walk_on_filled_rows(200_000, 0, N)" 0 30000)
compare "Ticks among 200,000 filled rows" "$small" "$large"

for crowd in 50_000 1_000_000; do
  large=$(average "walk_on_filled_rows(200_000, $crowd, N)" 0 100)
  compare "The first ticks after $crowd cells were erased" "$small" "$large"
done
