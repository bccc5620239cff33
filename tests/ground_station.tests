// The ground station north sees sat, whose passes are predicted from one day to the next.

import contacts { Contact, Inference, Network, Steadiness }
import ./setup { at, bundle_for, contact, contacts_at, daily_log, network_of, orbits, pattern }

fn twice_daily_log() -> List<Contact> {
  contacts_at(["10:00", "11:36"], 1)
    + contacts_at(["09:54", "11:30"], 2)
    + contacts_at(["09:48", "11:24"], 3)
    + contacts_at(["09:42", "11:18"], 4)
}

fn with_station(log: [Contact]) -> Network { network_of(log, stations: ["north"]) }

const period = 23h + 54m

test "two passes a day give two patterns, whenever the station was declared" {
  expect network_of(twice_daily_log()).patterns().is_empty()

  var network = network_of(stations: ["north"])
  for seen in twice_daily_log() { network.observe(seen) }
  if each(false, true) { network = with_station(twice_daily_log()) }

  expect network.patterns()
    == [pattern(4, period, at("09:42", 4)), pattern(4, period, at("11:18", 4))]
  expect network.patterns(Steadiness { min_passes: 5 }).is_empty()
}

fn predictions() -> List<Contact> {
  contacts_at(["09:36", "11:12"], 5)
    + contacts_at(["09:30", "11:06"], 6)
    + contacts_at(["09:24", "11:00"], 7)
}

test "each series is predicted for three days, whenever the station was declared" {
  expect network_of(twice_daily_log()).inferred_contacts().is_empty()
  expect with_station(twice_daily_log()).inferred_contacts() == predictions()

  var network = network_of(stations: ["north"])
  for seen in twice_daily_log() { network.observe(seen) }
  expect network.inferred_contacts() == predictions()
}

test "days ahead and steadiness apply to a station, and passes ahead doesn't" {
  (options, count) = each(
    (Inference { days_ahead: 1 }, 2),
    (Inference { days_ahead: 0 }, 0),
    (Inference { passes_ahead: 0 }, 6),
    (Inference { steadiness: Steadiness { min_passes: 5 } }, 0),
  )

  expect with_station(twice_daily_log()).inferred_contacts(options) == predictions()[..count]
}

// The twice-daily log, but with the 09:42 pass of the 4th logged as two shorter entries.
fn split_log() -> List<Contact> {
  twice_daily_log().filter(seen => seen.start != at("09:42", 4))
    + [contact(at("09:44", 4), 3m), contact(at("09:47", 4), 3m)]
}

test "a pattern gives the start of its latest pass, though its period comes from middles" {
  expect with_station(split_log()).patterns()
    == [pattern(4, period, at("09:44", 4)), pattern(4, period, at("11:18", 4))]
}

test "one poor entry caps every series, and predictions stay centred" {
  log = each(twice_daily_log(), split_log()) + [contact(at("22:00", 1), 2m, 500_000)]
  predicted = with_station(log).inferred_contacts()
  expect predicted == predictions().map(full => contact(full.start + 4m, 2m, 500_000))
  expect predicted[0].start == at("09:40", 5) and predicted[0].end == at("09:42", 5)
}

test "a series whose pass never came has lapsed" {
  network = with_station(twice_daily_log() + contacts_at(["11:12"], 5))
  expect network.patterns() == [pattern(5, period, at("11:12", 5))]
  expect network.inferred_contacts()
    == [at("11:06", 6), at("11:00", 7), at("10:54", 8)].map(start => contact(start))
}

test "a series whose pass is still to come hasn't lapsed" {
  network = with_station(twice_daily_log() + contacts_at(["09:36"], 5))
  expect network.patterns()
    == [pattern(4, period, at("11:18", 4)), pattern(5, period, at("09:36", 5))]
  expect network.inferred_contacts() == predictions()[1..] + contacts_at(["09:18"], 8)
}

test "only a pair with exactly one ground station loses its single period" {
  log = contacts_at(["04:20", "05:55", "07:30", "09:05"], 1)
  daily = network_of(log, stations: [each("north", "sat")])
  expect daily.patterns().is_empty() and daily.inferred_contacts().is_empty()

  network = network_of(log, stations: ["south", "north", "sat"][..each(0, 1, 3)])
  expect network.patterns() == [pattern(4, 95m, at("09:05", 1))]
  expected = orbits(48, at("10:40", 1))
  expect network.inferred_contacts() == expected
  expect network.inferred_contacts(Inference { days_ahead: 0 }) == expected
}

test "declaring a station ends the predictions of a pair that doesn't repeat daily" {
  var network = network_of(List.filled_by(58, n => contact(at("00:00", 1) + 150m * n)))
  expected = List.filled_by(48, n => contact(at("01:00") + 150m * n))
  expect network.inferred_contacts() == expected

  network.declare_ground_station("north")
  expect network.patterns().is_empty() and network.inferred_contacts().is_empty()

  network.declare_ground_station("sat")
  expect network.inferred_contacts() == expected
}

// Returns a log whose first pass is at 10:00 on the 1st.
fn log_with_gaps(gaps: [Duration]) -> List<Contact> {
  var log = contacts_at(["10:00"], 1)
  for gap in gaps { log.push(contact(log[log.size - 1].start + gap)) }
  log
}

test "a series' gaps are from 22 h 45 min to 24 h 45 min" {
  (gap, beyond) = each((24h + 45m, 1s), (22h + 45m, -1s))
  expect with_station(log_with_gaps([gap; 3])).patterns()
    == [pattern(4, gap, at("10:00", 1) + gap * 3)]
  expect with_station(log_with_gaps([gap + beyond; 3])).patterns().is_empty()
}

test "an uneven gap ends a series' steady run" {
  network = with_station(log_with_gaps([23h, 24h, 24h, 24h]))
  expect network.patterns() == [pattern(4, 24h, at("09:00", 5))]
}

test "of two forerunners that are as near, the earlier counts" {
  log = contacts_at(["09:30", "11:00"], 1) + contacts_at(["10:00"], 2) + contacts_at(["10:30"], 3)
  steadiness = Steadiness { min_passes: 3 }
  expect with_station(log).patterns(steadiness) == [pattern(3, 24h + 30m, at("10:30", 3))]
  expect with_station(log).inferred_contacts(Inference { steadiness })[0] == contact(at("11:00", 4))
}

test "two series that fall due together are both left out on that day" {
  var log = List<Contact>()
  for n, clock in ["11:40", "11:20", "11:00", "10:40"] {
    log += contacts_at(["10:00", clock], n + 1)
  }

  network = with_station(log)
  expect network.patterns().map(one => one.period) == [24h, 23h + 40m]
  expect network.inferred_contacts()
    == contacts_at(["10:00", "10:20"], 5) + contacts_at(["09:40", "10:00"], 7)
}

test "confirming one of two predictions that overlap doesn't bring back the other" {
  var log = List<Contact>()
  for n, clock in ["11:25", "11:05", "10:45", "10:25"] {
    log += contacts_at(["10:00", clock], n + 1)
  }

  var network = with_station(log)
  network.confirm(contact(at("10:10", 5)))
  expect network.inferred_contacts(Inference { days_ahead: 1 }).is_empty()
}

test "only the marked call routes over a station's predictions, until one is confirmed" {
  var network = network_of(twice_daily_log(), stations: ["north", "north"])
  network.declare_storing("sat")
  network.confirm(contact(at("12:00", 5), nodes: ("sat", "south")))
  bundle = bundle_for("south", at("09:00", 5))
  expect network.route(bundle) is none

  hoped = network.route_with_inferred(bundle) else panic("there's a route")
  expect hoped.hops[0].basis == :inferred and hoped.hops[0].start == at("09:36", 5)
  expect hoped.arrival == at("12:00", 5) + 30s
  expect network.ground_stations() == ["north"] and network.storing_nodes() == ["sat"]

  network.confirm(contact(at("09:40", 5)))
  expect network.inferred_contacts() == predictions()[1..]
  sure =
    each(network.route(bundle), network.route_with_inferred(bundle)) else panic("there's a route")
  expect sure.hops.map(hop => hop.basis) == [:confirmed, :confirmed]
  expect sure.arrival == at("12:00", 5) + 30s
  expect network.ground_stations() == ["north"] and network.storing_nodes() == ["sat"]
}

test "a station's patterns come together at its pair's place, and other pairs keep theirs" {
  var network = Network()
  for n in 0..4 {
    start = at("20:00", 4) + 95m * n
    network.observe(contact(start, 1m, 100, ("sat", "relay")))
    for seen in twice_daily_log()[2 * n..2 * n + 2] { network.observe(seen) }
    network.observe(contact(start - 48h, 1m, 100, ("sat", "buoy")))
  }

  [first, last] = network.patterns() else panic("both crosslinks are steady")
  network.declare_ground_station("north")
  expect network.patterns() == [first] + with_station(twice_daily_log()).patterns() + [last]
}

test "a daily prediction and another that start together come in the order of their pairs" {
  crosslink = contacts_at(["03:16", "04:51", "06:26", "08:01"], 5, "relay")
  (north, relay) = (contact(at("09:36", 5)), contact(at("09:36", 5), nodes: ("relay", "sat")))
  options = Inference { passes_ahead: 1, days_ahead: 1 }
  expect with_station(daily_log() + crosslink).inferred_contacts(options) == [north, relay]
  expect with_station(crosslink + daily_log()).inferred_contacts(options) == [relay, north]
}
