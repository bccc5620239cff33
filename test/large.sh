#!/bin/sh
# This needs an optimized build. A development build rechecks an IdMap each time that it grows.
set -e

folder=$(mktemp -d)
trap 'rm -rf "$folder"' EXIT
stet build bench/large.stet -o "$folder/large"

# The run takes under a second of CPU time, and would take minutes if its work were quadratic.
ulimit -t 15
"$folder/large"
