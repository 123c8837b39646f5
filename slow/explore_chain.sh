#!/bin/sh
# Exploring a chain of 10,000 entries takes under half a minute. Run this from the project's top. It
# needs about 6 GB, since such a chain has 50 million recorded outcomes.
set -e
stet build bench/explore.stet -o tmp/explore_chain
tmp/explore_chain 10000 chain
