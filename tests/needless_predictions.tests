// The marked call routes over a prediction only if that arrives sooner than confirmed contacts do.

import contacts { Contact, Network }
import ./setup { at, bundle_for, contact, contact_of, network_of, orbits }

const bundle = bundle_for("south", at("09:00"))

// North reaches sat by a prediction at 10:40:30, or by two confirmed hops at 10:43:30.
fn two_ways_to_sat(last: Contact) -> Network {
  network_of(orbits(4, at("04:20")), confirmed: [
    contact_of("north", "relay", "10:42"),
    contact_of("relay", "sat", "10:43"),
    last,
  ])
}

test "a prediction isn't used where confirmed contacts arrive as soon" {
  var network = two_ways_to_sat(contact_of("sat", "south", "10:48"))
  if each(false, true) { network.declare_storing("sat") }

  route = network.route_with_inferred(bundle) else panic("there's a route")
  expect route.hops.map(hop => hop.basis) == [:confirmed, :confirmed, :confirmed]
  expect route.arrival == at("10:48") + 30s
}

test "a prediction is used where it arrives sooner" {
  network = two_ways_to_sat(contact_of("sat", "south", "10:43"))
  expect network.route(bundle)?.arrival == at("10:44")

  route = network.route_with_inferred(bundle) else panic("there's a route")
  expect route.hops[0].basis == :inferred and route.hops[0].contact.start == at("10:40")
  expect route.arrival == at("10:43") + 30s
}

test "one microsecond is enough of a gain" {
  gain = each(0us, 1us)
  opens = at("10:43") + 30s - gain
  network = two_ways_to_sat(contact(opens, nodes: ("sat", "south")))
  expect network.route(bundle)?.arrival == at("10:44")

  route = network.route_with_inferred(bundle) else panic("there's a route")
  expect route.arrival == at("10:44") - gain
  expect route.hops.any(hop => hop.basis == :inferred) == (gain > 0us)
}
