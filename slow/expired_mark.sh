#!/bin/sh
# Checks that the last hundred of 3,000 ticks don't pay for a mark that expired at tick 500, with a
# room of a million. Run it from the top folder.
set -e
. test/counting.sh

for marks_ticks in false true; do
  without=$(extra tests/erase.tests "walk_in_room(1_000_000, false, $marks_ticks, N)" 2900 3000)
  with=$(extra tests/erase.tests "walk_in_room(1_000_000, true, $marks_ticks, N)" 2900 3000)
  compare "Ticks after a mark expired, with their own: $marks_ticks" "$without" "$with"
done
