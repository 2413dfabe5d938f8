#!/bin/sh
# Checks that no read, write, erase or fill does work that grows with the table. About 900 calls get
# a limit with less to spare than one loop over the rows, the columns, the buckets or the entries of
# these tables takes. journal.tests has the states that they start from.
set -e
. test/counting.sh

# check EXERCISE START LIMIT [ROOM]
check() {
  room=${4:-0}
  for size in "30, 30" "2_000_000, 5" "5, 2_000_000"; do
    used=$(extra refill.tests "$1($size, :$2, N, $room)" 0 6)
    echo "$1 $size, $2, room $room: $used units of work"
    test "$used" -gt 10000
    test "$used" -le "$3"
  done
}

for start in empty nearly_late; do check exercise $start 300000; done
for start in sweeping ending_a_sweep; do check exercise $start 340000; done

# From these, many more of the calls take a turn of renewal.
for start in out_of_spare_stamps ending_a_pass; do check exercise $start 450000; done
check exercise renewing_into_late 590000

# And from these, they take a turn of tidying.
for start in joining_gaps linking; do check exercise $start 550000; done

# Under a mark, the calls also use the pending changes, whether or not those run out of room.
for room in 7 2_000_000; do check exercise empty 450000 $room; done
check exercise linking 550000 7
check exercise renewing_into_late 600000 7

# These make about 700 calls, most of which are erases.
for start in empty sweeping nearly_late; do check exercise_erases $start 300000; done
for room in 7 2_000_000; do check exercise_erases empty 300000 $room; done

# From these, each change takes a turn of tidying, since erases start a long round.
for start in ending_a_pass joining_gaps linking; do check exercise_erases $start 820000; done

# And from this, it takes a turn of renewal too.
check exercise_erases renewing_into_late 990000
