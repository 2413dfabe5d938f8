#!/bin/sh
# Fills one bucket of a table of 20 million cells, and checks that none of its writes is lost.
set -e
stet build tests/full_bucket/main.stet -o tmp/full_bucket
tmp/full_bucket
