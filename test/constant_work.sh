#!/bin/sh
# Checks that no read, write or fill does work that grows with the table. `stet eval` counts work
# exactly, so this doesn't depend on the machine. About 900 calls get a limit that's less than a
# single loop over the rows, the columns, the buckets or the entries of these tables would take.
set -e
limit=300000

work() {
  stet eval journal.tests --cost "exercise($1)" | sed -n 's/.* \([0-9]*\) units of work.*/\1/p'
}

for size in "30, 30" "2_000_000, 4" "4, 2_000_000"; do
  for start in empty sweeping nearly_late; do
    before=$(work "$size, :$start, 0")
    after=$(work "$size, :$start, 6")
    used=$((after - before))
    echo "$size, $start: $used units of work"
    test "$before" -gt 0
    test "$used" -gt 10000
    test "$used" -le "$limit"
  done
done
