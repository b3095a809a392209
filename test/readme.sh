#!/bin/sh
# Runs each example in README.md, which has to print what the comments on its prints say. People
# copy them, so they also have to pass the tests in test/readme/, on other maps.
set -e
mkdir -p tmp
for n in 1 2; do
  awk -v n=$n '/^```stet/ { block++; on = block == n; next } /^```/ { on = 0 } on' README.md |
    sed 's|drones/airspace|../airspace|' > tmp/readme_$n.stet
  stet run tmp/readme_$n.stet > tmp/readme_$n.txt
  sed -n 's|.*Console.print(.*)  // ||p' tmp/readme_$n.stet | diff - tmp/readme_$n.txt
  cp test/readme/$n.txt tmp/readme_$n.tests
  stet test tmp/readme_$n.tests
done
