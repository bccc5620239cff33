#!/bin/sh
# A program that demands that it ends, or that it can't panic, has to prove that of the package too.
set -e
. test/support/project.sh

# Releases a program that begins with a demand, and expects a condition to be true.
expect_strict_release() {
  expect_release true <<END
$1

import dtn/contacts { Bundle, Network }

fn bundle() -> Bundle { Bundle { source: "a", destination: "b", created: Moment.epoch(), size: 1 } }

fn main() { Console.print("{$2}") }
END
}

for demand in "must terminate" "must not panic"; do
  expect_strict_release "$demand" 'Network().route(bundle()) is none'
done
