#!/bin/sh
# Checks that a lasting write doesn't make a listing pay for the rows and columns filled since.
# `stet eval` counts work exactly, so this doesn't depend on the machine.
set -e

# A call that fails or runs out of time gives no number, and that stops the script.
work() {
  stet eval tests/listing.tests --for 2m --cost "$1.has_cell(0, 0)" |
    sed -n '/=> true$/ { n; s/.* \([0-9]*\) units of work.*/\1/p; }' | grep .
}

# The average work of one more tick or listing, as the N in a call goes from one number to another.
average() {
  before=$(work "$(echo "$1" | sed "s/N/$2/")")
  after=$(work "$(echo "$1" | sed "s/N/$3/")")
  echo $(((after - before) / ($3 - $2)))
}

# The call on the large table may take a quarter more than the one on the small table.
compare() {
  small=$(average "$1" 0 "$3")
  large=$(average "$2" 0 "$3")
  echo "$2: $large units of work each, and $small on the small table"
  test "$large" -gt 0
  test "$large" -le $((small * 5 / 4))
}

compare "compacted(20_000, N)" "compacted(200_000, N)" 100
for lines in rows columns; do
  compare "window_with_source(:$lines, 2000, N)" "window_with_source(:$lines, 200_000, N)" 100000
done

compare "window_with_sources(2000, 1989, N)" "window_with_sources(200_000, 190_000, N)" 100000

# Nor may a tick cost more after a long run, which includes whole passes of renewal.
early=$(average "window_with_source(:rows, 200_000, N)" 0 10000)
late=$(average "window_with_source(:rows, 200_000, N)" 100000 500000)
echo "A late tick takes $late units of work, and an early one $early"
test "$late" -le $((early * 5 / 4))

# These are drawn: by rows, by columns or by both, with lasting writes at any times. The window goes
# round even the large table more than once.
for seed in 0 1 2 3 4 5 6 7 8 9; do
  compare "steady_use($seed, 1000, N)" "steady_use($seed, 20_000, N)" 40000
done
