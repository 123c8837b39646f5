#!/bin/sh
# Exploring a chain of 10,000 entries takes under half a minute, even if the offered tests are run
# on every entry and never pay. Run this from the project's top. It needs about 6 GB.
set -e
stet build bench/deep.stet -o tmp/explore_deep
tmp/explore_deep
