#!/bin/sh
# Compares large tables with plain ones, in an optimized build.
set -e
stet build tests/large/main.stet -o tmp/large
tmp/large
