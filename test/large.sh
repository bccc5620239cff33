#!/bin/sh
# This needs an optimized build. A development build rechecks an IdMap each time that it grows.
set -e

folder=$(mktemp -d)
trap 'rm -rf "$folder"' EXIT
stet build bench/large.stet -o "$folder/large"
"$folder/large"
