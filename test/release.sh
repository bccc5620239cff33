#!/bin/sh
# An importer's release proves some of the package's claims again, and may refuse what the package's
# own proof accepts. A build proves none, so only a release shows that the package can be shipped.
set -e
. test/support/project.sh

expect_release 0 <<'END'
import dtn/contacts { Network }

fn main() { Console.print("{Network().inferred_contacts().size}") }
END

expect_release "1 1 1 1 0 0 true true 1 1" <<'END'
import dtn/contacts { Bundle, Contact, Network }

fn main() {
  now = Moment.epoch()
  header = "node_a,node_b,start,end,bytes"
  var network = Network.new()
  network.observe(Contact("a", "b", now, now + 1m, 100))
  network.observe_csv(header)
  network.confirm(Contact("a", "b", now, now + 1m, 100))
  network.confirm_csv(header)
  network.add_cap_record("a", "b", 50, 1m)
  network.declare_storing("a")
  network.declare_ground_station("b")

  bundle = Bundle { source: "a", destination: "b", created: now, size: 1 }
  answers = [
    "{network.observed_contacts().size} {network.confirmed_contacts().size}",
    "{network.storing_nodes().size} {network.ground_stations().size}",
    "{network.patterns().size} {network.inferred_contacts().size}",
    "{network.route(bundle) is not none} {network.route_with_inferred(bundle) is not none}",
    "{network.forget_ended_by(now + 1m)} {network.cap_records().size}",
  ]

  Console.print(answers.join(" "))
}
END

# That program has to make every call, even one that's added later.
calls=$(sed -En 's/^pub (restricted )?fn Network\.([a-z_]*).*/\2/p' "$package/contacts.stet")
for call in $calls; do
  grep -q "\.$call(" src/main.stet || { echo "no released program calls $call"; exit 1; }
done
