#!/bin/sh
# Times searches for a touchdown on 24 generated hills, of any slope, margin and step. Each has 4
# million columns. full_size_hillside.sh has one fixed hill that's 25 times as large.
set -e
mkdir -p tmp
stet build bench/hillside/main.stet -o tmp/hills-test
tmp/hills-test generated 1
