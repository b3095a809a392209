#!/bin/sh
# Runs the full batch of deliveries, and compares its answers with those of the untuned package.
# That had no ground, so the digests of descents and touchdowns are from when they were added.
set -e
mkdir -p tmp
stet build bench/deliveries/main.stet -o tmp/deliveries-test
tmp/deliveries-test > tmp/deliveries-test.txt
cat tmp/deliveries-test.txt
grep digest tmp/deliveries-test.txt | diff - test/deliveries.txt

# Descents and searches have to run at thousands a second. The bar is far below the usual rates, so
# that a busy machine passes.
awk '/digest/ { calls = $(NF - 3) }
  / ms (descents|touchdowns)$/ { if (calls >= 3 * $1) fast++ }
  END { exit fast != 4 }' tmp/deliveries-test.txt
