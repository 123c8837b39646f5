#!/bin/sh
# Forgetting the 3,999 tests that a tuned chain no longer asks takes under 15 s.
set -e
stet build bench/unasked.stet -o tmp/forget_unasked
tmp/forget_unasked
