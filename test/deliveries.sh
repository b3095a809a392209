#!/bin/sh
# Runs the full batch of deliveries, and compares its answers with those of the untuned package.
set -e
mkdir -p tmp
stet build bench/deliveries/main.stet -o tmp/deliveries-test
tmp/deliveries-test > tmp/deliveries-test.txt
cat tmp/deliveries-test.txt
grep digest tmp/deliveries-test.txt | diff - test/deliveries.txt
