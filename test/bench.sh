#!/bin/sh
# Runs the benchmark's full-size town, and checks the promise of many thousands of checks a second.
# The bar is far below the usual rates, so that a busy machine passes.
set -e
mkdir -p tmp
stet build bench/main.stet -o tmp/bench-test
tmp/bench-test > tmp/bench-test.txt
cat tmp/bench-test.txt
awk '/a second/ && !/hopeless/ { if ($(NF - 4) >= 20000) fast++ } END { exit fast != 5 }' tmp/bench-test.txt
