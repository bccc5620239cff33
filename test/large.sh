#!/bin/sh
# This needs an optimized build. A development build rechecks an IdMap each time that it grows.
set -e

folder=$(mktemp -d)
trap 'rm -rf "$folder"' EXIT
stet build bench/large.stet -o "$folder/large"
stet build bench/shapes.stet -o "$folder/shapes"
stet build bench/stations.stet -o "$folder/stations"
stet build bench/forgetting.stet -o "$folder/forgetting"

# Each run takes a second or two of CPU time at most, and would take minutes if its work were quadratic.
ulimit -t 15
for pairs in 1 400 50000; do
  for placement in before between on across after; do
    "$folder/shapes" $pairs $placement || { echo "failed: shapes $pairs $placement"; exit 1; }
  done
done

"$folder/large"
"$folder/stations"
"$folder/forgetting"
