#!/bin/sh
# Checks that a lasting write doesn't make a listing pay for the rows and columns filled since.
set -e
. test/counting.sh

# Compares a call on a small table with one on a large table, over this many ticks or listings.
compare_sizes() {
  small=$(average tests/listing.tests "$1" 0 "$3")
  large=$(average tests/listing.tests "$2" 0 "$3")
  compare "$2" "$small" "$large"
}

compare_sizes "compacted(20_000, N)" "compacted(200_000, N)" 100
for lines in rows columns; do
  compare_sizes "window_with_source(:$lines, 2000, N)" \
    "window_with_source(:$lines, 200_000, N)" 100000
done

compare_sizes "window_with_sources(2000, 1989, N)" \
  "window_with_sources(200_000, 190_000, N)" 100000

# Nor may a tick cost more after a long run, which includes whole passes of renewal.
early=$(average tests/listing.tests "window_with_source(:rows, 200_000, N)" 0 10000)
late=$(average tests/listing.tests "window_with_source(:rows, 200_000, N)" 100000 500000)
compare "Late ticks" "$early" "$late"

# These are drawn: by rows, by columns or by both, with lasting writes at any times. The window goes
# round even the large table more than once.
for seed in 0 1 2 3 4 5 6 7 8 9; do
  compare_sizes "steady_use($seed, 1000, N)" "steady_use($seed, 20_000, N)" 40000
done
