#!/bin/sh
# README.md's example for large tests peaks at under 200 MB. Run this from the project's top. It
# needs GNU time.
set -e
test/large_tests.sh
env time -f %M -o tmp/large_tests/peak tmp/large_tests/example
echo "It peaked at $(cat tmp/large_tests/peak) KB."
test "$(cat tmp/large_tests/peak)" -lt 195000
