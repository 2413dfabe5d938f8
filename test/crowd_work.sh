#!/bin/sh
# Checks that what follows an erased crowd costs the same, whatever its size and however often it
# comes.
set -e
. test/counting.sh

# Sets the average work of a listing and of a tick, after crowds that are given as "size, visits".
measure() {
  erased=$(work tests/erase.tests "after_crowds($1, 0, 0)")
  listed=$(work tests/erase.tests "after_crowds($1, 1000, 0)")
  walked=$(work tests/erase.tests "after_crowds($1, 1000, 50_000)")
  listing=$(((listed - erased) / 1000))
  tick=$(((walked - listed) / 50000))
}

compare_crowds() {
  measure "$1"
  first_listing=$listing
  first_tick=$tick
  measure "$2"
  compare "Listings after crowds of $2" "$first_listing" "$listing"
  compare "Ticks after crowds of $2" "$first_tick" "$tick"
}

compare_crowds "2_000_000, 1" "2_001_000, 1"
compare_crowds "1_900_000, 1" "1_900_000, 3"
