#!/bin/sh
# PERFORMANCE.md's table has the very totals that bench/explore.stet prints. The same calls always
# make the same runs, so they only differ after a change to exploring or the search.
set -e
stet build bench/explore.stet -o tmp/explore_table
tmp/explore_table 1000 balanced lopsided wide chain > tmp/explore_table.txt

# Each line is a shape, and then its row of the table.
measured=$(tr -d ':,.' < tmp/explore_table.txt | awk '
  /A survey costs/ { shape = $1; before = $5; survey_cost = $9; after_survey = $12 }
  $1 == "1/10" { with_tenth = $7 }
  $1 == "1/3" { print shape, before, with_tenth, $7, after_survey, survey_cost }')
shown=$(grep -E '^\| (Balanced|Lopsided|Wide|Chain):' PERFORMANCE.md \
  | sed 's/^| //; s/:[^|]*//; s/ *|$//; s/ *| / /g; s/,//g' | tr A-Z a-z)

printf 'Measured:\n%s\nIn the table:\n%s\n' "$measured" "$shown"
test -n "$shown"
test "$measured" = "$shown"
