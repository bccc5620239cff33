// Passes that were logged as several entries, because the link dropped out. Unless a case says
// otherwise, a contact is between north and sat on 7 January 2027, and has 6,000,000 bytes.

import contacts { Bundle, Contact, Network }
import time

fn at(clock: Str, day: Int = 7) -> Moment {
  time.parse("2027-01-{day.zero_pad(2)}T{clock}:00Z") else panic("a test's time is invalid")
}

fn entry(start: Moment, length: Duration = 10m, volume: Int = 6_000_000) -> Contact {
  Contact("north", "sat", start, start + length, volume)
}

fn network_of(log: [Contact]) -> Network {
  var network = Network()
  for seen in log { network.observe(seen) }
  network
}

fn base_log() -> List<Contact> { List.filled_by(6, n => entry(at("00:00") + 95m * n)) }

// The 09:30 pass is five entries, a second apart.
fn choppy_network() -> Network {
  network_of(base_log() + List.filled_by(5, n => entry(at("09:30") + 2m * n, 119s, 1_190_000)))
}

fn bundle() -> Bundle {
  Bundle { source: "north", destination: "sat", created: at("10:00"), size: 300_000 }
}

test "a pass with regular dropouts isn't taken for a fast orbit" {
  network = choppy_network()
  expect network.patterns().map(one => (one.passes, one.period)) == [(7, 95m)]
  expect network.inferred_contacts()
    == List.filled_by(48, n => entry(at("11:05") + 95m * n, 119s, 1_190_000))
  expect network.route_with_inferred(bundle())?.arrival == at("11:05") + 30s
}
