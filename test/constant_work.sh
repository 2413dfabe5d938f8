#!/bin/sh
# Checks that no read, write, erase or fill does work that grows with the table. `stet eval` counts
# work exactly, so this doesn't depend on the machine. About 900 calls get a limit that's less than a
# single loop over the rows, the columns, the buckets or the entries of these tables would take.
set -e

exercise=exercise

work() {
  stet eval refill.tests --cost "$exercise($1)" | sed -n 's/.* \([0-9]*\) units of work.*/\1/p'
}

check() {
  start=$1
  limit=$2
  room=${3:-0}
  for size in "30, 30" "2_000_000, 5" "5, 2_000_000"; do
    before=$(work "$size, :$start, 0, $room")
    after=$(work "$size, :$start, 6, $room")
    used=$((after - before))
    echo "$exercise $size, $start, room $room: $used units of work"
    test "$before" -gt 0
    test "$used" -gt 10000
    test "$used" -le "$limit"
  done
}

for start in empty sweeping ending_a_sweep nearly_late ending_a_pass; do check $start 300000; done

# From these, many more of the calls take a turn of renewal.
for start in out_of_spare_stamps renewing_into_late; do check $start 450000; done

# And from these, they take a turn of tidying.
for start in joining_gaps linking; do check $start 450000; done

# Under a mark, the calls also use the pending changes, whether or not those run out of room.
for room in 7 2_000_000; do check empty 450000 $room; done
for start in renewing_into_late linking; do check $start 550000 7; done

# These make about 700 calls, most of which are erases.
exercise=exercise_erases
for start in empty sweeping nearly_late; do check $start 300000; done
for room in 7 2_000_000; do check empty 300000 $room; done

# From these, each call that alters a cell takes a turn of tidying, since erases start a long round.
for start in ending_a_pass joining_gaps linking; do check $start 600000; done

# And from this, it takes a turn of renewal too.
check renewing_into_late 700000
