// Worked cases, in which the ground station north sees sat in January 2027. Unless a case says
// otherwise, a contact lasts 10 minutes and has 6,000,000 bytes.

import contacts { Bundle, Contact, Inference, Network, Pair, Pattern, Steadiness }
import time

fn at(day: Int, clock: Str) -> Moment {
  time.parse("2027-01-{day.zero_pad(2)}T{clock}:00Z") else panic("a test's time is invalid")
}

fn pass(start: Moment, length: Duration = 10m, volume: Int = 6_000_000) -> Contact {
  Contact("north", "sat", start, start + length, volume)
}

fn passes_on(day: Int, clocks: [Str]) -> List<Contact> { clocks.map(clock => pass(at(day, clock))) }

fn base_log() -> List<Contact> {
  passes_on(1, ["10:00", "11:36"])
    + passes_on(2, ["09:54", "11:30"])
    + passes_on(3, ["09:48", "11:24"])
    + passes_on(4, ["09:42", "11:18"])
}

fn network_of(log: [Contact], stations: [Str] = ["north"]) -> Network {
  var network = Network()
  for seen in log { network.observe(seen) }
  for node in stations { network.declare_ground_station(node) }
  network
}

fn pattern(passes: Int, period: Duration, last_start: Moment) -> Pattern {
  Pattern { pair: Pair("north", "sat"), period, passes, last_start }
}

const base_period = 23h + 54m

test "two passes a day give two patterns, whenever the station was declared" {
  expect network_of(base_log(), []).patterns().is_empty()

  var network = network_of([], ["north"])
  for seen in base_log() { network.observe(seen) }
  if each(false, true) { network = network_of(base_log()) }

  expect network.patterns()
    == [pattern(4, base_period, at(4, "09:42")), pattern(4, base_period, at(4, "11:18"))]
  expect network.patterns(Steadiness { min_passes: 5 }).is_empty()
}

fn base_predictions() -> List<Contact> {
  passes_on(5, ["09:36", "11:12"])
    + passes_on(6, ["09:30", "11:06"])
    + passes_on(7, ["09:24", "11:00"])
}

test "each series is predicted for three days, whenever the station was declared" {
  expect network_of(base_log(), []).inferred_contacts().is_empty()
  expect network_of(base_log()).inferred_contacts() == base_predictions()

  var network = network_of([], ["north"])
  for seen in base_log() { network.observe(seen) }
  expect network.inferred_contacts() == base_predictions()
}

test "days ahead and steadiness apply to a station, and passes ahead doesn't" {
  (options, count) = each(
    (Inference { days_ahead: 1 }, 2),
    (Inference { days_ahead: 0 }, 0),
    (Inference { passes_ahead: 0 }, 6),
    (Inference { steadiness: Steadiness { min_passes: 5 } }, 0),
  )

  expect network_of(base_log()).inferred_contacts(options) == base_predictions()[..count]
}

// The base log, but with the 09:42 pass of the 4th logged as two shorter entries.
fn split_log() -> List<Contact> {
  base_log().filter(seen => seen.start != at(4, "09:42"))
    + [pass(at(4, "09:44"), 3m), pass(at(4, "09:47"), 3m)]
}

test "a pattern gives the start of its latest pass, though its period comes from middles" {
  expect network_of(split_log()).patterns()
    == [pattern(4, base_period, at(4, "09:44")), pattern(4, base_period, at(4, "11:18"))]
}

test "one poor pass caps every series, and predictions stay centred" {
  log = each(base_log(), split_log()) + [pass(at(1, "22:00"), 2m, 500_000)]
  predicted = network_of(log).inferred_contacts()
  expect predicted == base_predictions().map(full => pass(full.start + 4m, 2m, 500_000))
  expect predicted[0].start == at(5, "09:40") and predicted[0].end == at(5, "09:42")
}

test "a series whose pass never came has lapsed" {
  network = network_of(base_log() + passes_on(5, ["11:12"]))
  expect network.patterns() == [pattern(5, base_period, at(5, "11:12"))]
  expect network.inferred_contacts()
    == [at(6, "11:06"), at(7, "11:00"), at(8, "10:54")].map(start => pass(start))
}

test "a series whose pass is still to come hasn't lapsed" {
  network = network_of(base_log() + passes_on(5, ["09:36"]))
  expect network.patterns()
    == [pattern(4, base_period, at(4, "11:18")), pattern(5, base_period, at(5, "09:36"))]
  expect network.inferred_contacts() == base_predictions()[1..] + passes_on(8, ["09:18"])
}

test "only a pair with exactly one ground station loses its single period" {
  log = passes_on(1, ["04:20", "05:55", "07:30", "09:05"])
  daily = network_of(log, [each("north", "sat")])
  expect daily.patterns().is_empty() and daily.inferred_contacts().is_empty()

  network = network_of(log, ["south", "north", "sat"][..each(0, 1, 3)])
  expect network.patterns() == [pattern(4, 95m, at(1, "09:05"))]
  expected = List.filled_by(48, n => pass(at(1, "10:40") + 95m * n))
  expect network.inferred_contacts() == expected
  expect network.inferred_contacts(Inference { days_ahead: 0 }) == expected
}

// Returns a log whose first pass is at 10:00 on the 1st.
fn passes_apart(gaps: [Duration]) -> List<Contact> {
  var log = passes_on(1, ["10:00"])
  for gap in gaps { log.push(pass(log[log.size - 1].start + gap)) }
  log
}

test "a series' gaps are from 22 h 45 min to 24 h 45 min" {
  (gap, beyond) = each((24h + 45m, 1s), (22h + 45m, -1s))
  expect network_of(passes_apart([gap; 3])).patterns()
    == [pattern(4, gap, at(1, "10:00") + gap * 3)]
  expect network_of(passes_apart([gap + beyond; 3])).patterns().is_empty()
}

test "an uneven gap ends a series' steady run" {
  network = network_of(passes_apart([23h, 24h, 24h, 24h]))
  expect network.patterns() == [pattern(4, 24h, at(5, "09:00"))]
}

test "of two forerunners that are as near, the earlier counts" {
  log = passes_on(1, ["09:30", "11:00"]) + passes_on(2, ["10:00"]) + passes_on(3, ["10:30"])
  steadiness = Steadiness { min_passes: 3 }
  expect network_of(log).patterns(steadiness) == [pattern(3, 24h + 30m, at(3, "10:30"))]
  expect network_of(log).inferred_contacts(Inference { steadiness })[0] == pass(at(4, "11:00"))
}

test "two series that fall due together are both left out on that day" {
  var log = List<Contact>()
  for n, clock in ["11:40", "11:20", "11:00", "10:40"] { log += passes_on(n + 1, ["10:00", clock]) }
  network = network_of(log)
  expect network.patterns().map(one => one.period) == [24h, 23h + 40m]
  expect network.inferred_contacts()
    == passes_on(5, ["10:00", "10:20"]) + passes_on(7, ["09:40", "10:00"])
}

test "confirming one of two predictions that overlap doesn't bring back the other" {
  var log = List<Contact>()
  for n, clock in ["11:25", "11:05", "10:45", "10:25"] { log += passes_on(n + 1, ["10:00", clock]) }
  var network = network_of(log)
  network.confirm(pass(at(5, "10:10")))
  expect network.inferred_contacts(Inference { days_ahead: 1 }).is_empty()
}

test "only the marked call routes over a station's predictions, until one is confirmed" {
  var network = network_of(base_log(), ["north", "north"])
  network.declare_storing("sat")
  network.confirm(Contact("sat", "south", at(5, "12:00"), at(5, "12:10"), 6_000_000))
  bundle = Bundle { source: "north", destination: "south", created: at(5, "09:00"), size: 300_000 }
  expect network.route(bundle) is none

  hoped = network.route_with_inferred(bundle) else panic("there's a route")
  expect hoped.hops[0].basis == :inferred and hoped.hops[0].start == at(5, "09:36")
  expect hoped.arrival == at(5, "12:00") + 30s
  expect network.ground_stations() == ["north"] and network.storing_nodes() == ["sat"]

  network.confirm(pass(at(5, "09:40")))
  expect network.inferred_contacts() == base_predictions()[1..]
  sure =
    each(network.route(bundle), network.route_with_inferred(bundle)) else panic("there's a route")
  expect sure.hops.map(hop => hop.basis) == [:confirmed, :confirmed]
  expect sure.arrival == at(5, "12:00") + 30s
  expect network.ground_stations() == ["north"] and network.storing_nodes() == ["sat"]
}

test "a station's patterns come together at its pair's place, and other pairs keep theirs" {
  var network = Network()
  for n in 0..4 {
    start = at(4, "20:00") + 95m * n
    network.observe(Contact("sat", "relay", start, start + 1m, 100))
    for seen in base_log()[2 * n..2 * n + 2] { network.observe(seen) }
    network.observe(Contact("sat", "buoy", start - 48h, start - 48h + 1m, 100))
  }

  [first, last] = network.patterns() else panic("both crosslinks are steady")
  network.declare_ground_station("north")
  expect network.patterns() == [first] + network_of(base_log()).patterns() + [last]
}
