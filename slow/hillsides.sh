#!/bin/sh
# Does what test/hillside.sh does, and then turns the hillside, and changes its slope and margin.
set -e
mkdir -p tmp
stet build bench/hillside/main.stet -o tmp/hillsides-test
tmp/hillsides-test all
