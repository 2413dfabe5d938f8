#!/bin/sh
# Checks that no read, write, erase or fill does work that grows with the table. `stet eval` counts
# work exactly, so this doesn't depend on the machine. About 900 calls get a limit with less to
# spare than one loop over the rows, the columns, the buckets or the entries of these tables takes.
set -e

exercise=exercise

work() {
  stet eval refill.tests --cost "$exercise($1)" | sed -n 's/.* \([0-9]*\) units of work.*/\1/p'
}

check() {
  start=$1
  limit=$2
  room=${3:-0}
  for size in "30, 30" "2_000_000, 5" "5, 2_000_000"; do
    before=$(work "$size, :$start, 0, $room")
    after=$(work "$size, :$start, 6, $room")
    used=$((after - before))
    echo "$exercise $size, $start, room $room: $used units of work"
    test "$before" -gt 0
    test "$used" -gt 10000
    test "$used" -le "$limit"
  done
}

for start in empty nearly_late; do check $start 300000; done
for start in sweeping ending_a_sweep; do check $start 340000; done

# From these, many more of the calls take a turn of renewal.
for start in out_of_spare_stamps ending_a_pass; do check $start 450000; done
check renewing_into_late 590000

# And from these, they take a turn of tidying.
for start in joining_gaps linking; do check $start 550000; done

# Under a mark, the calls also use the pending changes, whether or not those run out of room.
for room in 7 2_000_000; do check empty 450000 $room; done
check linking 550000 7
check renewing_into_late 600000 7

# These make about 700 calls, most of which are erases.
exercise=exercise_erases
for start in empty sweeping nearly_late; do check $start 300000; done
for room in 7 2_000_000; do check empty 300000 $room; done

# From these, each change takes a turn of tidying, since erases start a long round.
for start in ending_a_pass joining_gaps linking; do check $start 820000; done

# And from this, it takes a turn of renewal too.
check renewing_into_late 990000
