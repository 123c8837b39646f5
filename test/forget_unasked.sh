#!/bin/sh
# Forgetting the tests that a tuned map no longer asks takes time in step with what it drops.
set -e
stet build bench/unasked.stet -o tmp/forget_unasked
tmp/forget_unasked
