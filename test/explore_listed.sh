#!/bin/sh
# Exploring with thousands of tests on offer takes time in step with the map and the runs.
set -e
stet build bench/listed.stet -o tmp/explore_listed
tmp/explore_listed
