#!/bin/sh
# Exploring 100,000 graders with all their listed tests on offer takes under half a minute.
set -e
stet build bench/listed.stet -o tmp/explore_listed
tmp/explore_listed
