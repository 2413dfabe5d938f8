#!/bin/sh
# Checks that rewrites alone stop a listing from paying for hidden writes.
set -e
. test/counting.sh

compacted=$(average tests/hidden.tests "rewritten(4_000_000, true, N)" 1 11)
rewritten=$(average tests/hidden.tests "rewritten(4_000_000, false, N)" 1 11)
compare "A listing after rewrites, beside one after compacting" "$compacted" "$rewritten"
