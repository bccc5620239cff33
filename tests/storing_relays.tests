// A relay may wait for a later contact only if it's declared as storing.

import contacts { Contact, Network, Route }
import ./setup { at, bundle_for, contact, contact_of, contacts_at, network_of }

const bundle = bundle_for("south", at("09:00"))

fn sent_to(route: Route?) -> List<Text> { route?.hops.map(hop => hop.to) else [] }

fn half_an_hour_apart() -> List<Contact> {
  [contact_of("north", "sat", "10:00"), contact_of("sat", "south", "10:40")]
}

test "a relay that isn't declared can't wait between contacts, though the ends store" {
  network = network_of(confirmed: half_an_hour_apart(), storing: ["north", "south"][..each(0, 2)])
  expect network.route(bundle) is none and network.route_with_inferred(bundle) is none
}

test "a storing relay waits between contacts, whenever it was declared" {
  (is_before, is_after) = each((true, false), (false, true), (true, true))
  var network = Network()
  if is_before { network.declare_storing("sat") }
  for promised in half_an_hour_apart() { network.confirm(promised) }
  if is_after { network.declare_storing("sat") }

  route = network.route(bundle) else panic("there's a route")
  expect route.hops.map(hop => hop.start) == [at("10:00"), at("10:40")]
  expect route.arrival == at("10:40") + 30s
  expect network.route_with_inferred(bundle) == route
  expect network.storing_nodes() == ["sat"]
}

test "the relay after a storing one is still bound, unless it's declared too" {
  start: List<Contact> = [contact_of("north", "sat", "10:00"), contact_of("sat", "relay", "10:40")]
  late = start + [contact_of("relay", "south", "10:50")]
  expect network_of(confirmed: late, storing: ["sat"]).route(bundle) is none
  expect network_of(confirmed: late, storing: ["sat", "relay"]).route(bundle)?.arrival
    == at("10:50") + 30s

  in_time = start + [contact_of("relay", "south", "10:49")]
  expect network_of(confirmed: in_time, storing: ["sat"]).route(bundle)?.arrival
    == at("10:49") + 30s
}

test "a storing relay waits where another would bounce the bundle" {
  buoy = contact(at("10:05"), 40m, 24_000_000, ("sat", "buoy"))
  confirmed = half_an_hour_apart() + [buoy]
  bounced = network_of(confirmed: confirmed).route(bundle)
  expect sent_to(bounced) == ["sat", "buoy", "sat", "south"]
  expect bounced?.arrival == at("10:40") + 30s

  stored = network_of(confirmed: confirmed, storing: ["sat"]).route(bundle)
  expect sent_to(stored) == ["sat", "south"] and stored?.arrival == at("10:40") + 30s
}

test "a storing relay waits for a prediction, but only in the marked call" {
  log = contacts_at(["04:20", "05:55", "07:30", "09:05"], node: "south")
  network = network_of(log, confirmed: [contact(at("10:00"))], storing: ["sat"])
  expect network.route(bundle) is none

  route = network.route_with_inferred(bundle) else panic("there's a route")
  expect route.hops.map(hop => hop.basis) == [:confirmed, :inferred]
  expect route.arrival == at("10:40") + 30s
}
