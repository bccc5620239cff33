// A program saves all that its network lists, and builds a new one from that after a restart.

import contacts { Bundle, CapRecord, Contact, Inference, Network, Pair, Steadiness }
import random
import time
import ./setup { at, bundle_for, contact, daily_log, network_of, orbit_log, orbits }

fn rebuilt(before: Network) -> Network {
  var network = Network()
  for seen in before.observed_contacts() { network.observe(seen) }
  for promised in before.confirmed_contacts() { network.confirm(promised) }
  for node in before.storing_nodes() { network.declare_storing(node) }
  for node in before.ground_stations() { network.declare_ground_station(node) }
  for CapRecord { pair, volume, duration } in before.cap_records() {
    network.add_cap_record(pair.first, pair.second, volume, duration)
  }

  network
}

fn record(node: Str, volume: Int, duration: Duration) -> CapRecord {
  CapRecord { pair: Pair(node, "sat"), volume, duration }
}

test "a forgotten entry still caps predictions after a restart" {
  var network = network_of([contact(at("22:25", 6), 2m, 500_000)] + orbit_log())
  expect network.cap_records().is_empty()
  expect network.forget_ended_by(at("00:00")) == 1
  expect network.cap_records() == [record("north", 500_000, 2m)]
  expect rebuilt(network).inferred_contacts() == orbits(48, at("09:30"), 2m, 500_000)
}

// Returns the orbit log with a record of 500,000 bytes in 2 minutes, given after this many entries.
fn capped_network(logged_first: Size = 0) -> Network {
  var network = network_of(orbit_log()[..logged_first])
  network.add_cap_record("north", "sat", 500_000, 2m)
  for seen in orbit_log()[logged_first..] { network.observe(seen) }
  network
}

test "a record caps predictions whenever it's given, and adds nothing to the log" {
  network = capped_network(each(0, 3, 6))
  expect network.inferred_contacts() == orbits(48, at("09:30"), 2m, 500_000)
  expect network.observed_contacts() == orbit_log()
  expect network.cap_records() == [record("north", 500_000, 2m)]
}

test "a record caps and centres a station's predictions, and leaves its pattern" {
  var network = network_of(daily_log(), stations: ["north"])
  patterns = network.patterns()
  expect patterns.size == 1
  expect network.inferred_contacts()
    == [at("09:36", 5), at("09:30", 6), at("09:24", 7)].map(start => contact(start))

  network.add_cap_record("sat", "north", 500_000, 2m)
  expect network.inferred_contacts()
    == [at("09:40", 5), at("09:34", 6), at("09:28", 7)].map(start => contact(start, 2m, 500_000))
  expect network.patterns() == patterns
}

test "a second record can only lower a cap, and its pair keeps its place" {
  var network = capped_network()
  network.add_cap_record("south", "sat", 0, 1m)
  network.add_cap_record("sat", "north", 400_000, 5m)
  expect network.cap_records() == [record("north", 400_000, 2m), record("south", 0, 1m)]
  expect network.inferred_contacts() == orbits(48, at("09:30"), 2m, 400_000)
  expect network.patterns().map(one => one.pair) == [Pair("north", "sat")]
}

test "a record that's better than the log raises no cap, however large it is" {
  (most, longest) = (Int.max_value(), Duration.from_ms(1 << 62))
  var network = network_of(orbit_log())
  network.add_cap_record("north", "sat", most, longest)
  expect network.cap_records() == [record("north", most, longest)]
  expect network.inferred_contacts() == orbits(48, at("09:30"))
}

test "a record is refused as a contact would be, and then changes nothing" {
  var network = capped_network()
  expect network.add_cap_record("north", "north", 1, 1s) fails :same_node
  expect network.add_cap_record("", "sat", 1, 1s) fails :unnamed_node
  expect network.add_cap_record("sat", "", 1, 1s) fails :unnamed_node
  expect network.add_cap_record(each("north", "south"), "sat", -1, 1s) fails :negative_volume
  expect network.add_cap_record("south", "sat", 1, each(0s, -1us)) fails :no_duration
  expect network.cap_records() == capped_network().cap_records()
  expect network.inferred_contacts() == capped_network().inferred_contacts()
}

test "a record with several faults is refused for its nodes, then its duration, then its volume" {
  var network = Network()
  expect network.add_cap_record("", "", -1, 0s) fails :unnamed_node
  expect network.add_cap_record("sat", "sat", -1, 0s) fails :same_node
  expect network.add_cap_record("north", "sat", -1, 0s) fails :no_duration
  expect network.add_cap_record("north", "sat", -1, 1s) fails :negative_volume
  expect network.cap_records().is_empty()
}

test "a wrong entry and a cancelled contact are dropped by rebuilding without them" {
  slip = contact(time.parse("2072-01-07T09:30:00Z") else panic("that's a valid time"))
  wrong = network_of(orbit_log() + [slip], confirmed: [contact(at("08:30"))])
  bundle = bundle_for("sat", at("08:20"))
  expect wrong.patterns().is_empty()
  expect wrong.route(bundle)?.arrival == at("08:30") + 30s
  expect wrong.route_with_inferred(bundle)?.arrival == at("08:30") + 30s

  mended = network_of(wrong.observed_contacts().filter(seen => seen != slip))
  expect mended.inferred_contacts() == orbits(48, at("09:30"))
  expect mended.route(bundle) is none
  expect mended.route_with_inferred(bundle)?.arrival == at("09:30") + 30s
}

test "pairs are listed in the order they first got a record, whether given or by forgetting" {
  var network = Network()
  for (node, clock) in [("west", "05:00"), ("south", "02:00"), ("east", "01:00")] {
    network.observe(contact(at(clock), volume: 100, nodes: (node, "sat")))
  }

  expect network.forget_ended_by(at("03:00")) == 2
  network.add_cap_record("north", "sat", 7, 1m)
  network.add_cap_record("east", "sat", 7, 1h)
  expect network.forget_ended_by(at("06:00")) == 1
  expect network.cap_records() == [
    record("south", 100, 10m),
    record("east", 7, 10m),
    record("north", 7, 1m),
    record("west", 100, 10m),
  ]
}

const nodes: List<Text> = ["north", "sat", "south"]

fn any_two_nodes(edit rng: random.Rng) -> (Text, Text) {
  first = rng.below(3)
  (nodes[first], nodes[(first + 1 + rng.below(2)) % 3])
}

// Makes one call that changes a network. A pair's passes are about a day apart, so that it's
// predicted whether or not it has a ground station.
fn change(edit network: Network, edit rng: random.Rng, today: Moment) {
  (a, b) = any_two_nodes(edit rng)
  start = today + 10m * (a.size + b.size) + 1us * rng.below(1000)
  drawn = contact(start, 1h + 1us * rng.below(3_000_000_000), rng.below(1000), (a, b))
  match rng.below(40) {
    0 => network.declare_storing(a)
    1 => network.declare_ground_station(a)
    2..=4 => network.confirm(Contact { ..drawn, end: drawn.end + 24h })
    5..=6 => _ = network.forget_ended_by(today - 24h * (2 + rng.below(4)))
    7 => network.add_cap_record(a, b, drawn.volume, drawn.duration())
    else => network.observe(drawn)
  }
}

test "a network that's rebuilt every day answers as one that never stopped" {
  var rng = random.new(1), predicted = 0, routed = 0
  options = Inference { steadiness: Steadiness { min_passes: 3 }, passes_ahead: 3 }
  for _ in 0..100 {
    var running = Network(), restarted = Network()
    for day in 1..=10 {
      today = at("00:00", day)
      for _ in 0..10 {
        var same_rng = copy rng
        change(edit running, edit rng, today)
        change(edit restarted, edit same_rng, today)
      }

      restarted = rebuilt(restarted)
      expect restarted.cap_records() == running.cap_records()
      expect restarted.patterns(options.steadiness) == running.patterns(options.steadiness)
      expect restarted.inferred_contacts(options) == running.inferred_contacts(options)

      (source, destination) = any_two_nodes(edit rng)
      bundle = Bundle { source, destination, created: today, size: 1 + rng.below(100) }
      route = running.route_with_inferred(bundle, options)
      expect restarted.route_with_inferred(bundle, options) == route
      expect restarted.route(bundle) == running.route(bundle)

      predicted += running.inferred_contacts(options).size
      if route != running.route(bundle) { routed += 1 }
    }
  }

  expect predicted >= 3000 and routed >= 100
}
