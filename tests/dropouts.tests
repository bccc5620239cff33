// Passes that were logged as several entries, because the link dropped out.

import contacts { CapRecord, Contact, Dropout, Inference, Network, Pair, Steadiness }
import random
import ./setup { at, bundle_for, contact, daily_log, network_of, orbit_log, orbits, pattern }

// The 09:30 pass is five entries, a second apart.
fn choppy_network() -> Network {
  network_of(orbit_log() + List.filled_by(5, n => contact(at("09:30") + 2m * n, 119s, 1_190_000)))
}

const bundle = bundle_for("sat", at("10:00"))

test "a pass with regular dropouts isn't taken for a fast orbit" {
  network = choppy_network()
  expect network.patterns().map(one => (one.passes, one.period)) == [(7, 95m)]
  expect network.inferred_contacts() == orbits(48, at("11:05"), 119s, 1_190_000)
  expect network.route_with_inferred(bundle)?.arrival == at("11:05") + 30s
}

test "with no dropouts allowed, entries a second apart are passes of their own" {
  network = choppy_network()
  steadiness = Steadiness { longest_dropout: 0s }
  expect network.patterns(steadiness).map(one => one.period) == [2m]
  expect network.route_with_inferred(bundle, Inference { steadiness })?.arrival == at("10:00") + 30s
}

// The 09:30 pass drops out at 09:35 for this long.
fn interrupted_network(dropout: Duration) -> Network {
  network_of(orbit_log() + [contact(at("09:30"), 5m), contact(at("09:35") + dropout, 5m - dropout)])
}

test "one dropout doesn't stop predictions, and each entry still counts for the caps" {
  network = interrupted_network(10s)
  expect network.patterns().map(one => one.passes) == [7]
  expect network.inferred_contacts()[0] == contact(at("11:05"), 290s)
}

test "a longer break makes two passes, unless the option allows it" {
  network = interrupted_network(11s)
  expect network.patterns().is_empty()

  (longest_dropout, counts) = each<(Dropout, List<Int>)>((11s - 1us, []), (11s, [7]), (1m, [7]))
  expect network.patterns(Steadiness { longest_dropout }).map(one => one.passes) == counts
}

test "the longest dropout can't be negative" {
  expect Dropout.of(-1us) is none and Dropout.of(0s) is not none
}

test "each entry of a pass is forgotten by itself" {
  var network = interrupted_network(10s)
  expect network.forget_ended_by(at("09:35")) == 7
  expect network.observed_contacts() == [contact(at("09:35") + 10s, 290s)]
}

test "forgetting a pass's first entry moves its start, and the entry that remains still caps" {
  pieces = [contact(at("00:00"), 5m), contact(at("00:05") + 10s, 290s)]
  var network = network_of(pieces + orbits(3, at("01:35")))
  expect network.patterns() == [pattern(4, 95m, at("04:45"))]

  expect network.forget_ended_by(at("00:05")) == 1
  expect network.cap_records()
    == [CapRecord { pair: Pair("north", "sat"), volume: 6_000_000, duration: 5m }]
  expect network.patterns().is_empty()

  network.observe(contact(at("06:20")))
  expect network.patterns() == [pattern(4, 95m, at("06:20"))]
  expect network.inferred_contacts() == orbits(48, at("07:55"), 290s)
}

test "a station's pass has its middle halfway through all of its entries" {
  pieces = [contact(at("09:42", 4), 2m), contact(at("09:44", 4) + 5s, 8m - 5s)]
  network = network_of(daily_log(3) + pieces, stations: ["north"])
  expect network.patterns().map(one => (one.passes, one.period)) == [(4, 23h + 54m)]
  expect network.inferred_contacts()
    == [at("09:40", 5), at("09:34", 6), at("09:28", 7)].map(start => contact(start, 2m))
}

// Returns a pass as several entries, with dropouts between them that are no longer than this. Some
// are exactly that long, and some pieces have another entry inside them.
fn with_dropouts(pass: Contact, longest: Duration, edit rng: random.Rng) -> List<Contact> {
  var entries = List<Contact>(), start = pass.start
  for _ in 0..rng.below(6) {
    end = start + 1s * (1 + rng.below(60))
    entries.push(Contact { ..pass, start, end })
    if rng.below(4) == 0 { entries.push(contact(start + 1ms, 1ms)) }
    start = end + if rng.below(3) == 0 { longest } else { 1us * rng.below(longest.micros() + 1) }
  }

  entries + [Contact { ..pass, start }]
}

test "dropouts change no pattern, of a pair or of a station's series" {
  steadiness = Steadiness { longest_dropout: each(0s, 1us, 10s, 45s) }
  var rng = random.new(1)
  for _ in 0..300 {
    is_daily = rng.below(2) == 0
    period = if is_daily { 23h + 54m } else { 95m }
    whole = List.filled_by(4 + rng.below(4), n => contact(at("00:00") + period * n))
    var pieces = List<Contact>()
    for pass in whole {
      pieces += with_dropouts(pass, steadiness.longest_dropout, edit rng)
    }

    rng.shuffle(edit pieces)

    var unbroken = network_of(whole), broken = network_of(pieces)
    if is_daily {
      unbroken.declare_ground_station("north")
      broken.declare_ground_station("north")
    }

    expect unbroken.patterns().size == 1 and broken.patterns(steadiness) == unbroken.patterns()
  }
}
