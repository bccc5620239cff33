// Worked cases of forgetting old log entries, in January 2027. Unless a case says otherwise, a
// contact is between north and sat on the 7th, lasts 10 minutes and has 6,000,000 bytes.

import contacts { Bundle, Contact, Network, Pair, Pattern }
import time

fn at(clock: Str, day: Int = 7) -> Moment {
  time.parse("2027-01-{day.zero_pad(2)}T{clock}:00Z") else panic("a test's time is invalid")
}

fn pass(start: Moment, length: Duration = 10m, volume: Int = 6_000_000) -> Contact {
  Contact("north", "sat", start, start + length, volume)
}

fn passes(clocks: [Str], node: Str = "north") -> List<Contact> {
  clocks.map(clock => Contact(node, "sat", at(clock), at(clock) + 10m, 6_000_000))
}

fn network_of(log: [Contact]) -> Network {
  var network = Network()
  for seen in log { network.observe(seen) }
  network
}

fn base_log() -> List<Contact> {
  passes(["00:00", "01:35", "03:10", "04:45", "06:20", "07:55"])
}

fn base_pattern(passes: Int) -> Pattern {
  Pattern { pair: Pair("north", "sat"), period: 95m, passes, last_start: at("07:55") }
}

fn base_predictions() -> List<Contact> { List.filled_by(48, n => pass(at("09:30") + 95m * n)) }

test "an entry is forgotten once it has ended, and predictions go on from the rest" {
  var network = network_of(base_log())
  expect network.patterns() == [base_pattern(6)]
  expect network.inferred_contacts() == base_predictions()

  for count in [2, 0] {
    expect network.forget_ended_by(at("01:45")) == count
    expect network.observed_contacts() == base_log()[2..]
    expect network.patterns() == [base_pattern(4)]
    expect network.inferred_contacts() == base_predictions()
  }
}

test "an entry that's still under way stays whole" {
  var network = network_of(base_log())
  expect network.forget_ended_by(at("01:45") - each(1s, 1us)) == 1
  expect network.observed_contacts() == base_log()[1..]
  expect network.patterns() == [base_pattern(5)]
}

test "too few passes give no predictions, until even an old one is logged again" {
  var network = network_of(base_log())
  expect network.forget_ended_by(at("03:20")) == 3
  expect network.patterns().is_empty() and network.inferred_contacts().is_empty()

  network.observe(pass(at("03:10")))
  expect network.observed_contacts() == passes(["04:45", "06:20", "07:55", "03:10"])
  expect network.patterns() == [base_pattern(4)]
  expect network.inferred_contacts() == base_predictions()
}

test "entries that repeat or overlap are each judged and counted" {
  var network = network_of(base_log() + passes(["00:00", "01:40"]))
  expect network.forget_ended_by(at("01:45")) == 3
  expect network.observed_contacts() == passes(["03:10", "04:45", "06:20", "07:55", "01:40"])
  expect network.patterns() == [base_pattern(4)]
}

test "the period comes from the entries that remain" {
  var network = network_of(passes(["00:00", "01:36", "03:11", "04:46", "06:21"]))
  expect network.patterns().map(one => one.period) == [95m + 15s]
  expect network.inferred_contacts()[0].start == at("07:56") + 15s

  expect network.forget_ended_by(at("00:10")) == 1
  expect network.patterns().map(one => one.period) == [95m]
  expect network.inferred_contacts()[0].start == at("07:56")
}

test "a pair's place goes by the first of its remaining entries" {
  var network = network_of(
    passes(["00:00"])
      + passes(["02:00", "03:35", "05:10", "06:45"], "south")
      + passes(["01:35", "03:10", "04:45", "06:20"])
  )

  (north, south) = (Pair("north", "sat"), Pair("south", "sat"))
  expect network.patterns().map(one => (one.pair, one.passes)) == [(north, 5), (south, 4)]
  expect network.forget_ended_by(at("00:10")) == 1
  expect network.patterns().map(one => (one.pair, one.passes)) == [(south, 4), (north, 4)]
}

// North is a ground station, and has also logged a pass on each of the first five days.
fn station_with(log: [Contact]) -> Network {
  var network = network_of(log + List.filled_by(5, n => pass(at("10:00", n + 1) - 6m * n)))
  network.declare_ground_station("north")
  network
}

const station_starts = [at("09:30", 6), at("09:24", 7), at("09:18", 8)]

test "a station's series comes from the entries that remain" {
  var network = station_with([])
  expect network.forget_ended_by(at("00:00", 2)) == 1
  expect network.patterns().map(one => one.passes) == [4]
  expect network.inferred_contacts() == station_starts.map(start => pass(start))

  expect network.forget_ended_by(at("00:00", 3)) == 1
  expect network.patterns().is_empty() and network.inferred_contacts().is_empty()
  expect network.ground_stations() == ["north"]
}

test "confirmed contacts, declarations and their routes stay" {
  var network = network_of(base_log())
  network.declare_storing("sat")
  confirmed = passes(["02:00"]) + passes(["04:00"], "south")
  for promised in confirmed { network.confirm(promised) }
  bundle = Bundle { source: "north", destination: "south", created: at("01:00"), size: 300_000 }
  route = network.route(bundle)
  expect route?.arrival == at("04:00") + 30s and network.route_with_inferred(bundle) == route

  for count in [6, 0] {
    expect network.forget_ended_by(at("12:00")) == count
    expect network.observed_contacts().is_empty()
    expect network.confirmed_contacts() == confirmed and network.storing_nodes() == ["sat"]
    expect network.route(bundle) == route and network.route_with_inferred(bundle) == route
  }
}

test "forgotten passes still cap their own pair, and no other" {
  poor = [pass(at("10:00", 5), volume: 500_000), pass(at("10:00", 6), length: 2m)]
  south = passes(["02:00", "03:35", "05:10", "06:45"], "south")
  var network = network_of(poor + base_log() + south)
  for moment in [at("00:00", 6), at("00:00"), at("01:45")] {
    expect network.forget_ended_by(moment) > 0
    expect network.inferred_contacts()[..2]
      == passes(["08:20"], "south") + [pass(at("09:30"), 2m, 500_000)]
  }

  bundle = Bundle { source: "north", destination: "sat", created: at("09:00"), size: 500_000 }
  expect network.route_with_inferred(bundle)?.arrival == at("09:32")
  expect network.route_with_inferred(Bundle { ..bundle, size: 500_001 }) is none
}

test "a pair keeps its caps when all its entries are forgotten, and a worse pass lowers them" {
  var network = network_of([pass(at("10:00", 6), 2m, 500_000)])
  expect network.forget_ended_by(at("00:00")) == 1
  for seen in base_log() { network.observe(seen) }
  expect network.inferred_contacts()[0] == pass(at("09:30"), 2m, 500_000)

  network.observe(pass(at("07:55"), volume: 0))
  expect network.inferred_contacts()[0] == pass(at("09:30"), 2m, 0)
}

test "a forgotten pass still caps and centres a station's predictions" {
  var network = station_with([pass(at("22:00", 1), 2m, 500_000)])
  expect network.forget_ended_by(at("00:00", 2)) == 2
  expect network.inferred_contacts() == station_starts.map(start => pass(start + 4m, 2m, 500_000))
}

test "a series lapses by its first prediction, which a forgotten pass still shortens" {
  (overrun, count) = each((0us, 1), (1us, 0))
  long = pass(at("06:34", 6), 3h + overrun)
  var network = station_with([pass(at("22:00", 1), 2m), long])
  expect network.forget_ended_by(at("00:00", 2)) == 2
  expect network.patterns().size == count
  expect network.inferred_contacts().first_items(1) == [pass(at("09:34", 6), 2m)][..count]
}

test "a forgotten pass doesn't hold back predictions from older ones that are logged later" {
  var network = network_of(base_log())
  expect network.forget_ended_by(at("12:00")) == 6
  for seen in base_log()[..4] { network.observe(seen) }
  expect network.inferred_contacts()[..2] == passes(["06:20", "07:55"])
}

test "the first and the last moment are moments like any other" {
  (first, last) =
    (Moment.epoch() - Duration.from_ms(1 << 62), Moment.epoch() + Duration.from_ms(1 << 62))
  var network = network_of([pass(first, 1us), pass(last - 1us, 1us)])
  expect network.forget_ended_by(first) == 0
  expect network.forget_ended_by(last) == 2
  expect network.forget_ended_by(last) == 0
}
