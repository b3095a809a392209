#!/bin/sh
# Does more of test/full_size_hillside.sh and test/generated_hills.sh, which takes too long for the
# gate. It turns the hillside and changes its slope and its margin, and then tries three more seeds.
set -e
mkdir -p tmp
stet build bench/hillside/main.stet -o tmp/hillsides-test
tmp/hillsides-test others
for seed in 2 3 4; do tmp/hillsides-test generated $seed; done
