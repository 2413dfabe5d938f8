#!/bin/sh
# Measures the real memory that sparse tables take. That depends on how the compiler lays values
# out, which no claim or ordinary test can see.
set -e
stet build tests/sparse/main.stet -o tmp/sparse
tmp/sparse
