#!/bin/sh
# Each example in README.md builds, and prints the text that's shown after it. A section has at most
# one, whose program is left in tmp/readme/ under the section's name, for slow/ to measure.
set -e
rm -rf tmp/readme
mkdir -p tmp/readme

# Inside this project, the package has no scope.
awk '
  /^## / { section = tolower(substr($0, 4)); gsub(/[^a-z]/, "_", section) }
  /^```$/ { file = "" }
  file { sub("^import lab/", "import "); print > file }
  /^```stet$/ { file = "tmp/readme/" section ".stet" }
  /^```text$/ { file = "tmp/readme/" section ".expected" }' README.md

test -s tmp/readme/large_tests.stet || { echo "README.md has no example for large tests."; exit 1; }
for source in tmp/readme/*.stet; do
  example=${source%.stet}
  stet build "$source" -o "$example"
  "$example" > "$example.printed"
  diff "$example.expected" "$example.printed"
done
