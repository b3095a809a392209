#!/bin/sh
# Times searches for a touchdown on one steep hillside of 100 million columns, and checks their
# answers. It needs about 4.5 GB. generated_hills.sh has many smaller hills.
set -e
mkdir -p tmp
stet build bench/hillside/main.stet -o tmp/hillside-test
tmp/hillside-test steep
