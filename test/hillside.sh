#!/bin/sh
# Searches for a touchdown over a steep hillside at its full size. Each has to take seconds at most.
set -e
mkdir -p tmp
stet build bench/hillside/main.stet -o tmp/hillside-test
tmp/hillside-test steep
