#!/bin/sh
# Checks that marks don't pay for older writes, a larger room, deeper marks or a longer run.
set -e
. test/counting.sh

small=$(average tests/marks.tests "tries_on_map(1, N)" 0 1000)
large=$(average tests/marks.tests "tries_on_map(250, N)" 0 1000)
compare "Tries on a map of a million cells" "$small" "$large"

early=$(average tests/marks.tests "window_under_mark(N)" 500 1500)
late=$(average tests/marks.tests "window_under_mark(N)" 90000 100000)
compare "Late ticks under an expired mark" "$early" "$late"

small=$(average tests/marks.tests "tries_in_full_room(10, 1, N)" 0 1000)
large=$(average tests/marks.tests "tries_in_full_room(1_000_000, 100_000, N)" 0 1000)
compare "Tries in a large room that's full, under many marks" "$small" "$large"
