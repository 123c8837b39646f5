#!/bin/sh
# README.md's example for large tests builds, and prints what it should. slow/ measures its memory.
set -e
mkdir -p tmp/large_tests
sed -n '/^## Large tests/,/^```$/p' README.md | sed '1,/^```stet$/d; /^```$/d; s|lab/questionmap|questionmap|' \
  > tmp/large_tests/main.stet
test -s tmp/large_tests/main.stet || { echo "README.md has no example for large tests."; exit 1; }
stet build tmp/large_tests/main.stet -o tmp/large_tests/example
printed=$(tmp/large_tests/example)
echo "$printed"
test "$printed" = "Reorganized: false. The total is 61808, and 5000 keys are found."
