#!/bin/sh
# Checks that rewrites alone stop a listing from paying for hidden writes.
# `stet eval` counts work exactly, so this doesn't depend on the machine.
set -e

# A call that fails or runs out of time gives no number, and that stops the script.
work() {
  stet eval tests/hidden.tests --for 2m --cost "rewritten(4_000_000, $1).has_cell(0, 0)" |
    sed -n '/=> true$/ { n; s/.* \([0-9]*\) units of work.*/\1/p; }' | grep .
}

listing() {
  before=$(work "$1, 1")
  after=$(work "$1, 11")
  echo $(((after - before) / 10))
}

compacted=$(listing true)
rewritten=$(listing false)
echo "A listing after rewrites: $rewritten units of work, against $compacted after compacting"
test "$rewritten" -gt 0
test "$rewritten" -le $((compacted * 5 / 4))
