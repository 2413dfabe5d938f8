#!/bin/sh
# Measures the real memory of programs that keep each of their short lists.
set -e
stet build tests/playback/main.stet -o tmp/playback
tmp/playback
