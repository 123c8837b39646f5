#!/bin/sh
# Exploring a chain takes under three times as long as reorganizing it, even if the tree stays deep.
# slow/ has a chain of 10,000.
set -e
stet build bench/deep.stet -o tmp/explore_deep
tmp/explore_deep 2000 20
