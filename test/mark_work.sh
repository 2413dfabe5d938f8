#!/bin/sh
# Checks that marks don't pay for older writes, a larger room, deeper marks or a longer run.
# `stet eval` counts work exactly, so this doesn't depend on the machine.
set -e

# A call that fails or runs out of time gives no number, and that stops the script.
work() {
  stet eval tests/marks.tests --for 2m --cost "$1.has_cell(0, 0)" |
    sed -n '/=> true$/ { n; s/.* \([0-9]*\) units of work.*/\1/p; }' | grep .
}

# The average work of one more round, as the N in a call goes from one number to another.
average() {
  before=$(work "$(echo "$1" | sed "s/N/$2/")")
  after=$(work "$(echo "$1" | sed "s/N/$3/")")
  echo $(((after - before) / ($3 - $2)))
}

# The second amount may be a quarter more than the first.
compare() {
  echo "$1: $3 units of work each, against $2"
  test "$3" -gt 0
  test "$3" -le $(($2 * 5 / 4))
}

small=$(average "tries_on_map(1, N)" 0 1000)
large=$(average "tries_on_map(250, N)" 0 1000)
compare "Tries on a map of a million cells" "$small" "$large"

early=$(average "window_under_mark(N)" 500 1500)
late=$(average "window_under_mark(N)" 90000 100000)
compare "Late ticks under an expired mark" "$early" "$late"

small=$(average "tries_in_full_room(10, 1, N)" 0 1000)
large=$(average "tries_in_full_room(1_000_000, 100_000, N)" 0 1000)
compare "Tries in a large room that's full, under many marks" "$small" "$large"
