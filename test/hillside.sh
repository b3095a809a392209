#!/bin/sh
# A search for a touchdown has to take seconds at most over a steep hillside at its full size, and a
# like time for each column of any hill, whatever its slopes, the margin and the step.
set -e
mkdir -p tmp
stet build bench/hillside/main.stet -o tmp/hillside-test
tmp/hillside-test steep
tmp/hillside-test generated 1
