#!/bin/sh
# Adds the package to a new program, to show that an importer can ban inferred contacts, and still
# declare storing nodes and ground stations, forget old log entries, and list and give records.
set -e
. test/support/project.sh

# Builds a program that prints this expression.
build() {
  cat > src/main.stet <<END
import dtn/contacts { Bundle, Contact, Network }

fn storing_relay() -> Network {
  now = Moment.epoch()
  var network = Network()
  network.confirm(Contact("a", "sat", now, now + 1m, 100))
  network.confirm(Contact("sat", "b", now + 1h, now + 61m, 100))
  network.declare_storing("sat")
  network.declare_ground_station("a")
  network
}

fn forgets_one() -> Bool {
  now = Moment.epoch()
  var network = Network()
  network.observe(Contact("a", "sat", now, now + 1m, 100))
  network.forget_ended_by(now + 1m) == 1
}

fn has_a_record() -> Bool {
  var network = Network()
  network.add_cap_record("a", "sat", 100, 1m)
  network.cap_records().size == 1
}

fn main() {
  bundle = Bundle { source: "a", destination: "b", created: Moment.epoch(), size: 1 }
  Console.print("{bundle.size} {$1}")
}
END
  stet build > build.log 2>&1
}

expect_allowed() {
  build "$1" || { cat build.log; exit 1; }
  test "$(tmp/main)" = "1 true"
}

expect_banned() {
  if build "$1"; then echo "the ban let this through: $1"; exit 1; fi
  grep -q "over-limits: .* refuses .*$2" build.log || { cat build.log; exit 1; }
}

marked_route='Network().route_with_inferred(bundle) is none'
marked_list='Network().inferred_contacts().is_empty()'
expect_allowed "$marked_route and $marked_list"

printf '\nlimits src/main.stet\n  nobody may use other opt-outs\n' >> package.stet
plain='Network().route(bundle) is none and Network().patterns().is_empty()'
stored='storing_relay().route(bundle) is not none and storing_relay().storing_nodes().size == 1'
stations='storing_relay().ground_stations().size == 1'
expect_allowed "$plain and $stored and $stations and forgets_one() and has_a_record()"
expect_banned "$marked_route" route_with_inferred
expect_banned "$marked_list" inferred_contacts
