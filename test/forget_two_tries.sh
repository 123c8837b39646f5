#!/bin/sh
# Forgetting a test that 16,384 entries need takes two tries, and under 5 s.
set -e
stet build bench/two_tries.stet -o tmp/forget_two_tries
tmp/forget_two_tries 14
