#!/bin/sh
# A program that demands that it ends, or that it can't panic, has to prove that of the package too.
set -e
. test/support/project.sh

# Releases a program that begins with a demand, runs some lines, and expects a condition to be true.
expect_strict_release() {
  expect_release true <<END
$1

import dtn/contacts

fn main() {
  now = Moment.epoch()
  bundle = contacts.Bundle { source: "a", destination: "b", created: now, size: 1 }
  var network = contacts.Network()
  $2
  Console.print("{bundle.size == 1 and $3}")
}
END
}

fill='network.observe(contacts.Contact("a", "c", now, now + 1m, 100))
  network.confirm(contacts.Contact("a", "c", now, now + 1m, 100))
  network.add_cap_record("a", "c", 50, 1m)
  network.declare_storing("c")
  network.declare_ground_station("a")'

lists='network.observed_contacts() == network.confirmed_contacts()'
lists="$lists and network.storing_nodes() != network.ground_stations()"
lists="$lists and network.cap_records().size == 1"

for demand in "must terminate" "must not panic"; do
  all_together=$lists

  # These are the calls that README.md says always end and never panic.
  for call in 'route(bundle) is none' 'route_with_inferred(bundle) is none' 'patterns().is_empty()' \
      'inferred_contacts().is_empty()' 'forget_ended_by(now) == 0'; do
    expect_strict_release "$demand" "" "network.$call"
    all_together="$all_together and network.$call"
  done

  # Calls that each pass alone can still be refused together.
  expect_strict_release "$demand" "$fill" "$all_together"
done
