#!/bin/sh
# Forgetting the tests that a tuned map no longer asks takes about as long as recording them did.
set -e
stet build bench/unasked.stet -o tmp/forget_unasked
tmp/forget_unasked
