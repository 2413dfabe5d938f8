#!/bin/sh
# Checks that what follows an erased crowd costs the same, whatever its size and however often it
# comes. `stet eval` counts work exactly, so this doesn't depend on the machine.
set -e

# A call that fails or runs out of time gives no number, and that stops the script.
work() {
  stet eval tests/erase.tests --for 2m --cost "$1.has_cell(0, 0)" |
    sed -n '/=> true$/ { n; s/.* \([0-9]*\) units of work.*/\1/p; }' | grep .
}

# Sets the average work of a listing and of a tick, after crowds that are given as "size, visits".
measure() {
  erased=$(work "after_crowds($1, 0, 0)")
  listed=$(work "after_crowds($1, 1000, 0)")
  walked=$(work "after_crowds($1, 1000, 50_000)")
  listing=$(((listed - erased) / 1000))
  tick=$(((walked - listed) / 50000))
}

# The second amount may be a quarter more than the first.
compare() {
  echo "$1: $3 units of work each, against $2"
  test "$3" -gt 0
  test "$3" -le $(($2 * 5 / 4))
}

compare_crowds() {
  measure "$1"
  first_listing=$listing
  first_tick=$tick
  measure "$2"
  compare "Listings after crowds of $2" "$first_listing" "$listing"
  compare "Ticks after crowds of $2" "$first_tick" "$tick"
}

compare_crowds "2_000_000, 1" "2_001_000, 1"
compare_crowds "1_900_000, 1" "1_900_000, 3"
