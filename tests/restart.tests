// A program saves all that its network lists, and builds a new one from that after a restart.
// Unless a case says otherwise, a contact is between north and sat on 7 January 2027, lasts 10
// minutes and has 6,000,000 bytes.

import contacts { Bundle, Contact, Inference, Network, Steadiness }
import random
import time

fn at(clock: Str, day: Int = 7) -> Moment {
  time.parse("2027-01-{day.zero_pad(2)}T{clock}:00Z") else panic("a test's time is invalid")
}

// Returns passes that are 95 minutes apart.
fn orbits(
  count: Size,
  first: Moment,
  length: Duration = 10m,
  volume: Int = 6_000_000,
) -> List<Contact> {
  List.filled_by(count, n => {
    Contact("north", "sat", first + 95m * n, first + 95m * n + length, volume)
  })
}

fn base_log() -> List<Contact> { orbits(6, at("00:00")) }

fn rebuilt(before: Network) -> Network {
  var network = Network()
  for seen in before.observed_contacts() { network.observe(seen) }
  for promised in before.confirmed_contacts() { network.confirm(promised) }
  for node in before.storing_nodes() { network.declare_storing(node) }
  for node in before.ground_stations() { network.declare_ground_station(node) }
  network
}

test "a forgotten pass still caps predictions after a restart" {
  var network = Network()
  for seen in orbits(1, at("22:25", 6), 2m, 500_000) + base_log() { network.observe(seen) }
  expect network.forget_ended_by(at("00:00")) == 1
  expect rebuilt(network).inferred_contacts() == orbits(48, at("09:30"), 2m, 500_000)
}

const nodes: List<Text> = ["north", "sat", "south"]

fn any_two_nodes(edit rng: random.Rng) -> (Text, Text) {
  first = rng.below(3)
  (nodes[first], nodes[(first + 1 + rng.below(2)) % 3])
}

// Makes one call that changes a network. A pair's passes are about a day apart, so that it's
// predicted whether or not it has a ground station.
fn change(edit network: Network, edit rng: random.Rng, today: Moment) {
  (a, b) = any_two_nodes(edit rng)
  start = today + 10m * (a.size + b.size) + 1us * rng.below(1000)
  contact = Contact(a, b, start, start + 1h + 1us * rng.below(3_000_000_000), rng.below(1000))
  match rng.below(40) {
    0 => network.declare_storing(a)
    1 => network.declare_ground_station(a)
    2..=4 => network.confirm(Contact { ..contact, end: contact.end + 24h })
    5..=6 => _ = network.forget_ended_by(today - 24h * (2 + rng.below(4)))
    else => network.observe(contact)
  }
}

test "a network that's rebuilt every day answers as one that never stopped" {
  var rng = random.new(1), predicted = 0, routed = 0
  options = Inference { steadiness: Steadiness { min_passes: 3 }, passes_ahead: 3 }
  for _ in 0..100 {
    var running = Network(), restarted = Network()
    for day in 1..=10 {
      today = at("00:00", day)
      for _ in 0..10 {
        var same_rng = copy rng
        change(edit running, edit rng, today)
        change(edit restarted, edit same_rng, today)
      }

      restarted = rebuilt(restarted)
      expect restarted.patterns(options.steadiness) == running.patterns(options.steadiness)
      expect restarted.inferred_contacts(options) == running.inferred_contacts(options)

      (source, destination) = any_two_nodes(edit rng)
      bundle = Bundle { source, destination, created: today, size: 1 + rng.below(100) }
      route = running.route_with_inferred(bundle, options)
      expect restarted.route_with_inferred(bundle, options) == route
      expect restarted.route(bundle) == running.route(bundle)

      predicted += running.inferred_contacts(options).size
      if route != running.route(bundle) { routed += 1 }
    }
  }

  expect predicted >= 3000 and routed >= 100
}
