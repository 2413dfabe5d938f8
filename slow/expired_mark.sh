#!/bin/sh
# Checks that the last hundred of 3,000 ticks don't pay for a mark that expired at tick 500, with a
# room of a million. Run it from the top folder.
set -e

# A call that fails or runs out of time gives no number, and that stops the script.
work() {
  stet eval tests/erase.tests --for 10m --cost "walk_in_room(1_000_000, $1).has_cell(0, 0)" |
    sed -n '/=> true$/ { n; s/.* \([0-9]*\) units of work.*/\1/p; }' | grep .
}

last_ticks() {
  before=$(work "$1, 2900")
  after=$(work "$1, 3000")
  echo $((after - before))
}

for marks_ticks in false true; do
  without=$(last_ticks "false, $marks_ticks")
  with=$(last_ticks "true, $marks_ticks")
  echo "With a mark for each tick, $marks_ticks: $with units of work, against $without"
  test "$with" -gt 0
  test "$with" -le $((without * 5 / 4))
done
