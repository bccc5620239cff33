// Forgetting takes old entries out of the log, but they still cap their pair's predictions.

import contacts { Bundle, Pair }
import ./setup {
  at, bundle_for, contact, contacts_at, daily_log, network_of, orbit_log, orbits, pattern,
}

test "an entry is forgotten once it has ended, and predictions go on from the rest" {
  var network = network_of(orbit_log())
  expect network.patterns() == [pattern(6, 95m, at("07:55"))]
  expect network.inferred_contacts() == orbits(48, at("09:30"))

  for count in [2, 0] {
    expect network.forget_ended_by(at("01:45")) == count
    expect network.observed_contacts() == orbit_log()[2..]
    expect network.patterns() == [pattern(4, 95m, at("07:55"))]
    expect network.inferred_contacts() == orbits(48, at("09:30"))
  }
}

test "an entry that's still under way stays whole" {
  var network = network_of(orbit_log())
  expect network.forget_ended_by(at("01:45") - each(1s, 1us)) == 1
  expect network.observed_contacts() == orbit_log()[1..]
  expect network.patterns() == [pattern(5, 95m, at("07:55"))]
}

test "too few passes give no predictions, until even an old one is logged again" {
  var network = network_of(orbit_log())
  expect network.forget_ended_by(at("03:20")) == 3
  expect network.patterns().is_empty() and network.inferred_contacts().is_empty()

  network.observe(contact(at("03:10")))
  expect network.observed_contacts() == contacts_at(["04:45", "06:20", "07:55", "03:10"])
  expect network.patterns() == [pattern(4, 95m, at("07:55"))]
  expect network.inferred_contacts() == orbits(48, at("09:30"))
}

test "entries that repeat or overlap are each judged and counted" {
  var network = network_of(orbit_log() + contacts_at(["00:00", "01:40"]))
  expect network.forget_ended_by(at("01:45")) == 3
  expect network.observed_contacts() == contacts_at(["03:10", "04:45", "06:20", "07:55", "01:40"])
  expect network.patterns() == [pattern(4, 95m, at("07:55"))]
}

test "the period comes from the entries that remain" {
  var network = network_of(contacts_at(["00:00", "01:36", "03:11", "04:46", "06:21"]))
  expect network.patterns().map(one => one.period) == [95m + 15s]
  expect network.inferred_contacts()[0].start == at("07:56") + 15s

  expect network.forget_ended_by(at("00:10")) == 1
  expect network.patterns().map(one => one.period) == [95m]
  expect network.inferred_contacts()[0].start == at("07:56")
}

test "a pair's place goes by the first of its remaining entries" {
  var network = network_of(
    contacts_at(["00:00"])
      + contacts_at(["02:00", "03:35", "05:10", "06:45"], node: "south")
      + contacts_at(["01:35", "03:10", "04:45", "06:20"])
  )

  (north, south) = (Pair("north", "sat"), Pair("south", "sat"))
  expect network.patterns().map(one => (one.pair, one.passes)) == [(north, 5), (south, 4)]
  expect network.forget_ended_by(at("00:10")) == 1
  expect network.patterns().map(one => (one.pair, one.passes)) == [(south, 4), (north, 4)]
}

const station_starts = [at("09:30", 6), at("09:24", 7), at("09:18", 8)]

test "a station's series comes from the entries that remain" {
  var network = network_of(daily_log(5), stations: ["north"])
  expect network.forget_ended_by(at("00:00", 2)) == 1
  expect network.patterns().map(one => one.passes) == [4]
  expect network.inferred_contacts() == station_starts.map(start => contact(start))

  expect network.forget_ended_by(at("00:00", 3)) == 1
  expect network.patterns().is_empty() and network.inferred_contacts().is_empty()
  expect network.ground_stations() == ["north"]
}

test "confirmed contacts, declarations and their routes stay" {
  var network = network_of(orbit_log())
  network.declare_storing("sat")
  confirmed = contacts_at(["02:00"]) + contacts_at(["04:00"], node: "south")
  for promised in confirmed { network.confirm(promised) }
  bundle = bundle_for("south", at("01:00"))
  route = network.route(bundle)
  expect route?.arrival == at("04:00") + 30s and network.route_with_inferred(bundle) == route

  for count in [6, 0] {
    expect network.forget_ended_by(at("12:00")) == count
    expect network.observed_contacts().is_empty()
    expect network.confirmed_contacts() == confirmed and network.storing_nodes() == ["sat"]
    expect network.route(bundle) == route and network.route_with_inferred(bundle) == route
  }
}

test "forgotten entries still cap their own pair, and no other" {
  poor = [contact(at("10:00", 5), volume: 500_000), contact(at("10:00", 6), length: 2m)]
  south = contacts_at(["02:00", "03:35", "05:10", "06:45"], node: "south")
  var network = network_of(poor + orbit_log() + south)
  for moment in [at("00:00", 6), at("00:00"), at("01:45")] {
    expect network.forget_ended_by(moment) > 0
    expect network.inferred_contacts()[..2]
      == contacts_at(["08:20"], node: "south") + [contact(at("09:30"), 2m, 500_000)]
  }

  bundle = Bundle { source: "north", destination: "sat", created: at("09:00"), size: 500_000 }
  expect network.route_with_inferred(bundle)?.arrival == at("09:32")
  expect network.route_with_inferred(Bundle { ..bundle, size: 500_001 }) is none
}

test "a pair keeps its caps when all its entries are forgotten, and a worse one lowers them" {
  var network = network_of([contact(at("10:00", 6), 2m, 500_000)])
  expect network.forget_ended_by(at("00:00")) == 1
  for seen in orbit_log() { network.observe(seen) }
  expect network.inferred_contacts()[0] == contact(at("09:30"), 2m, 500_000)

  network.observe(contact(at("07:55"), volume: 0))
  expect network.inferred_contacts()[0] == contact(at("09:30"), 2m, 0)
}

test "a forgotten entry still caps and centres a station's predictions" {
  var network =
    network_of([contact(at("22:00", 1), 2m, 500_000)] + daily_log(5), stations: ["north"])
  expect network.forget_ended_by(at("00:00", 2)) == 2
  expect network.inferred_contacts()
    == station_starts.map(start => contact(start + 4m, 2m, 500_000))
}

test "a series lapses by its first prediction, which a forgotten entry still shortens" {
  (overrun, count) = each((0us, 1), (1us, 0))
  long = contact(at("06:34", 6), 3h + overrun)
  var network = network_of([contact(at("22:00", 1), 2m), long] + daily_log(5), stations: ["north"])
  expect network.forget_ended_by(at("00:00", 2)) == 2
  expect network.patterns().size == count
  expect network.inferred_contacts().first_items(1) == [contact(at("09:34", 6), 2m)][..count]
}

test "a forgotten entry doesn't hold back predictions from older ones that are logged later" {
  var network = network_of(orbit_log())
  expect network.forget_ended_by(at("12:00")) == 6
  for seen in orbit_log()[..4] { network.observe(seen) }
  expect network.inferred_contacts()[..2] == contacts_at(["06:20", "07:55"])
}

test "the first and the last moment are moments like any other" {
  (first, last) =
    (Moment.epoch() - Duration.from_ms(1 << 62), Moment.epoch() + Duration.from_ms(1 << 62))
  var network = network_of([contact(first, 1us), contact(last - 1us, 1us)])
  expect network.forget_ended_by(first) == 0
  expect network.forget_ended_by(last) == 2
  expect network.forget_ended_by(last) == 0
}
