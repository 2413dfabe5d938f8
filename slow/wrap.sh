#!/bin/sh
# Makes over four billion changes, so that the stamps really wrap around. Run it from the top folder.
set -e
stet build tests/wrap/main.stet -o tmp/wrap
tmp/wrap
