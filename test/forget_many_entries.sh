#!/bin/sh
# Forgetting gives the right answers on a balanced map of 100,000 entries, and on a chain of 3,000.
set -e
stet build bench/forget.stet -o tmp/forget_many_entries
tmp/forget_many_entries 100000 3000
