#!/bin/sh
# A program that demands that it ends, or that it can't panic, has to prove that of the package too.
# slow/strict.sh tries the other calls.
set -e
. test/support/project.sh

for demand in "must terminate" "must not panic"; do
  expect_strict_release "$demand" "" 'network.route(bundle) is none'
done
