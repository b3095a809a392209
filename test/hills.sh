#!/bin/sh
# A search for a touchdown may only take so long for each column of any hill, whatever its slopes,
# the margin and the step.
set -e
mkdir -p tmp
stet build bench/hillside/main.stet -o tmp/hills-test
tmp/hills-test generated 1
