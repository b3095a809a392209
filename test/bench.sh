#!/bin/sh
# Runs the benchmark's full-size town, and checks the promise of many thousands of checks a second.
# The bar is far below the usual rates, so that a busy machine passes.
set -e
mkdir -p tmp
stet build bench/main.stet -o tmp/bench-test
tmp/bench-test > tmp/bench-test.txt
cat tmp/bench-test.txt
awk '/a second/ && !/hopeless/ { if ($(NF - 4) >= 20000) fast++ } END { exit fast != 5 }' tmp/bench-test.txt

# A box has to cost about the same by points as by cubes. This bar leaves room for noise too.
awk '/by points/ { if ($(NF - 2) <= 3 * $(NF - 6) + 30) near++ } END { exit near != 6 }' tmp/bench-test.txt
