#!/bin/sh
# Measures the real memory that sparse tables take. That depends on the machine and on how the
# compiler lays values out, so run it by hand, from the top folder, after changing either.
set -e
stet build tests/sparse/main.stet -o tmp/sparse
tmp/sparse
