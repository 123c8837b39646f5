#!/bin/sh
# README.md's example for large tests peaks at under 200 MB. Run this from the project's top. It
# needs GNU time.
set -e
test/readme_examples.sh
env time -f %M -o tmp/readme/peak tmp/readme/large_tests
echo "It peaked at $(cat tmp/readme/peak) KB."
test "$(cat tmp/readme/peak)" -lt 195000
