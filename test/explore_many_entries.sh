#!/bin/sh
# Exploring 10,000 entries with 32 offered tests takes under half a minute. slow/ has the chain.
set -e
stet build bench/explore.stet -o tmp/explore_many_entries
tmp/explore_many_entries 10000 balanced lopsided wide
