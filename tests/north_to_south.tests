// Worked cases, in which a bundle that's created at 09:00 goes from north to south. Contacts move
// 10,000 bytes a second, so each hop takes 30 s.

import contacts { Bundle, Contact, Network, Route }
import time

fn at(clock: Str) -> Moment {
  time.parse("2027-01-07T{clock}:00Z") else panic("a test's time is invalid")
}

fn pass(a: Str, b: Str, start: Str) -> Contact {
  Contact(a, b, at(start), at(start) + 10m, 6_000_000)
}

fn bundle() -> Bundle {
  Bundle { source: "north", destination: "south", created: at("09:00"), size: 300_000 }
}

fn network_of(confirmed: [Contact], storing: [Str] = []) -> Network {
  var network = Network()
  for contact in confirmed { network.confirm(contact) }
  for node in storing { network.declare_storing(node) }
  network
}

// Logs four passes, from which the next is predicted for 10:40.
fn log_passes(edit network: Network, a: Str, b: Str) {
  for start in ["04:20", "05:55", "07:30", "09:05"] { network.observe(pass(a, b, start)) }
}

fn sent_to(route: Route?) -> List<Text> { route?.hops.map(hop => hop.to) else [] }

fn half_an_hour_apart() -> List<Contact> {
  [pass("north", "sat", "10:00"), pass("sat", "south", "10:40")]
}

test "a relay that isn't declared can't wait between passes, though the ends store" {
  network = network_of(half_an_hour_apart(), ["north", "south"][..each(0, 2)])
  expect network.route(bundle()) is none and network.route_with_inferred(bundle()) is none
}

test "a storing relay waits between passes, whenever it was declared" {
  (is_before, is_after) = each((true, false), (false, true), (true, true))
  var network = Network()
  if is_before { network.declare_storing("sat") }
  for contact in half_an_hour_apart() { network.confirm(contact) }
  if is_after { network.declare_storing("sat") }

  route = network.route(bundle()) else panic("there's a route")
  expect route.hops.map(hop => hop.start) == [at("10:00"), at("10:40")]
  expect route.arrival == at("10:40") + 30s
  expect network.route_with_inferred(bundle()) == route
  expect network.storing_nodes() == ["sat"]
}

test "the relay after a storing one is still bound, unless it's declared too" {
  start: List<Contact> = [pass("north", "sat", "10:00"), pass("sat", "relay", "10:40")]
  late = start + [pass("relay", "south", "10:50")]
  expect network_of(late, ["sat"]).route(bundle()) is none
  expect network_of(late, ["sat", "relay"]).route(bundle())?.arrival == at("10:50") + 30s

  in_time = start + [pass("relay", "south", "10:49")]
  expect network_of(in_time, ["sat"]).route(bundle())?.arrival == at("10:49") + 30s
}

test "a storing relay waits where another would bounce the bundle" {
  buoy = Contact("sat", "buoy", at("10:05"), at("10:45"), 24_000_000)
  bounced = network_of(half_an_hour_apart() + [buoy]).route(bundle())
  expect sent_to(bounced) == ["sat", "buoy", "sat", "south"]
  expect bounced?.arrival == at("10:40") + 30s

  stored = network_of(half_an_hour_apart() + [buoy], ["sat"]).route(bundle())
  expect sent_to(stored) == ["sat", "south"] and stored?.arrival == at("10:40") + 30s
}

test "a storing relay waits for a predicted pass, but only in the marked call" {
  var network = network_of([pass("north", "sat", "10:00")], ["sat"])
  log_passes(edit network, "sat", "south")
  expect network.route(bundle()) is none

  route = network.route_with_inferred(bundle()) else panic("there's a route")
  expect route.hops.map(hop => hop.basis) == [:confirmed, :inferred]
  expect route.arrival == at("10:40") + 30s
}

// North reaches sat by a predicted pass at 10:40:30, or by two confirmed hops at 10:43:30.
fn two_ways_to_sat(last: Contact) -> Network {
  var network = network_of([pass("north", "relay", "10:42"), pass("relay", "sat", "10:43"), last])
  log_passes(edit network, "north", "sat")
  network
}

test "a prediction isn't used where confirmed contacts arrive as soon" {
  var network = two_ways_to_sat(pass("sat", "south", "10:48"))
  if each(false, true) { network.declare_storing("sat") }

  route = network.route_with_inferred(bundle()) else panic("there's a route")
  expect route.hops.map(hop => hop.basis) == [:confirmed, :confirmed, :confirmed]
  expect route.arrival == at("10:48") + 30s
}

test "a prediction is used where it arrives sooner" {
  network = two_ways_to_sat(pass("sat", "south", "10:43"))
  expect network.route(bundle())?.arrival == at("10:44")

  route = network.route_with_inferred(bundle()) else panic("there's a route")
  expect route.hops[0].basis == :inferred and route.hops[0].contact.start == at("10:40")
  expect route.arrival == at("10:43") + 30s
}

test "one microsecond is enough of a gain" {
  gain = each(0us, 1us)
  opens = at("10:43") + 30s - gain
  network = two_ways_to_sat(Contact("sat", "south", opens, opens + 10m, 6_000_000))
  expect network.route(bundle())?.arrival == at("10:44")

  route = network.route_with_inferred(bundle()) else panic("there's a route")
  expect route.arrival == at("10:44") - gain
  expect route.hops.any(hop => hop.basis == :inferred) == (gain > 0us)
}
