#!/bin/sh
# Exploring 10,000 entries with 32 offered tests takes under half a minute. slow/ has the chain.
set -e
stet build bench/explore.stet -o tmp/explore_large
tmp/explore_large 10000 balanced lopsided wide

# No total in README.md's table, with a tenth or a third of a survey's cost, gets 5% worse.
tmp/explore_large 1000 balanced lopsided wide chain > tmp/explore_table.txt
awk 'BEGIN { split("48853 42654 82201 73593 183054 43198 52819 41270", totals) }
  $1 == "1/10" || $1 == "1/3" { if ($7 + 0 > totals[++row] * 1.05) { print; is_worse = 1 } }
  END { exit is_worse || row != 8 }' tmp/explore_table.txt
