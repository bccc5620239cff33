#!/bin/sh
# Releases each call that always ends and never panics, under each of those demands. Run it from the
# package's folder.
set -e
. test/support/project.sh

fill='network.observe(contacts.Contact("a", "c", now, now + 1m, 100))
  network.confirm(contacts.Contact("a", "c", now, now + 1m, 100))
  network.add_cap_record("a", "c", 50, 1m)
  network.declare_storing("c")
  network.declare_ground_station("a")'

lists='network.observed_contacts() == network.confirmed_contacts()'
lists="$lists and network.storing_nodes() != network.ground_stations()"
lists="$lists and network.cap_records().size == 1"

for demand in "must terminate" "must not panic"; do
  all_together=$lists

  # These are the calls that README.md says always end and never panic.
  for call in 'route(bundle) is none' 'route_with_inferred(bundle) is none' \
      'patterns().is_empty()' 'inferred_contacts().is_empty()' 'forget_ended_by(now) == 0'; do
    expect_strict_release "$demand" "" "network.$call"
    all_together="$all_together and network.$call"
  done

  # Calls that each pass alone can still be refused together.
  expect_strict_release "$demand" "$fill" "$all_together"
done

# README.md says that only `must not panic` refuses the calls that read CSV.
read_csv='network.observe_csv("node_a,node_b,start,end,bytes")
  network.confirm_csv("node_a,node_b,start,end,bytes")'
expect_strict_release "must terminate" "$read_csv" 'network.route(bundle) is none'
