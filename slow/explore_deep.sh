#!/bin/sh
# Exploring a chain of 10,000 entries takes under three times as long as reorganizing it, even if
# the tree stays deep. Run this from the project's top. It needs about 6 GB.
set -e
stet build bench/deep.stet -o tmp/explore_deep
tmp/explore_deep 10000 3
