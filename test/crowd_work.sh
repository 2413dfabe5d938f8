#!/bin/sh
# Checks that what follows an erased crowd costs the same, whatever its size and however often it
# comes. `stet eval` counts work exactly, so this doesn't depend on the machine.
set -e

# A call that fails or runs out of time gives no number, and that stops the script.
work() {
  stet eval tests/erase.tests --for 2m --cost "$1.has_cell(0, 0)" |
    sed -n '/=> true$/ { n; s/.* \([0-9]*\) units of work.*/\1/p; }' | grep .
}

# The average work of one more tick, as the N in a call goes from one number to another.
average() {
  before=$(work "$(echo "$1" | sed "s/N/$2/")")
  after=$(work "$(echo "$1" | sed "s/N/$3/")")
  echo $(((after - before) / ($3 - $2)))
}

# The second amount may be a quarter more than the first.
compare() {
  echo "$1: $3 units of work each, against $2"
  test "$3" -gt 0
  test "$3" -le $(($2 * 5 / 4))
}

# Compares the listings and the ticks after two runs of crowds, each given as "size, visits".
compare_crowds() {
  first=$(average "after_crowds($1, N, 0)" 0 1000)
  second=$(average "after_crowds($2, N, 0)" 0 1000)
  compare "Listings after crowds of $2" "$first" "$second"

  first=$(average "after_crowds($1, 1000, N)" 0 50000)
  second=$(average "after_crowds($2, 1000, N)" 0 50000)
  compare "Ticks after crowds of $2" "$first" "$second"
}

compare_crowds "2_000_000, 1" "2_001_000, 1"
compare_crowds "1_900_000, 1" "1_900_000, 3"
