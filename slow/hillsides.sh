#!/bin/sh
# Turns the full-size hillside, and changes its slope and its margin. Then it generates more hills.
set -e
mkdir -p tmp
stet build bench/hillside/main.stet -o tmp/hillsides-test
tmp/hillsides-test others
for seed in 2 3 4; do tmp/hillsides-test generated $seed; done
