// What the tests in this folder build their cases from. Unless a case says otherwise, a contact is
// between north and sat on 7 January 2027, lasts 10 minutes and has 6,000,000 bytes.

import contacts { Bundle, Contact, Network, Pair, Pattern }
import time

// Returns a time such as "09:30" on a day of January 2027, in UTC.
pub fn at(clock: Str, day: Int = 7) -> Moment {
  time.parse("2027-01-{day.zero_pad(2)}T{clock}:00Z") else panic("a test's time is invalid")
}

pub fn at_micros(micros: Int) -> Moment { Moment.epoch() + micros * 1us }

pub fn contact(
  start: Moment,
  length: Duration = 10m,
  volume: Int = 6_000_000,
  nodes: (Str, Str) = ("north", "sat"),
) -> Contact {
  Contact(nodes.0, nodes.1, start, start + length, volume)
}

pub fn contact_of(a: Str, b: Str, clock: Str) -> Contact { contact(at(clock), nodes: (a, b)) }

// Returns a contact between this node and sat at each of these times.
pub fn contacts_at(clocks: [Str], day: Int = 7, node: Str = "north") -> List<Contact> {
  clocks.map(clock => contact(at(clock, day), nodes: (node, "sat")))
}

// Returns contacts that start 95 minutes apart.
pub fn orbits(
  count: Size,
  first: Moment,
  length: Duration = 10m,
  volume: Int = 6_000_000,
) -> List<Contact> {
  List.filled_by(count, n => contact(first + 95m * n, length, volume))
}

// Six entries, from 00:00 to 07:55. The next pass is due at 09:30.
pub fn orbit_log() -> List<Contact> { orbits(6, at("00:00")) }

// An entry at 10:00 on the 1st, and one that's 6 minutes earlier on each day after that.
pub fn daily_log(days: Size = 4) -> List<Contact> {
  List.filled_by(days, n => contact(at("10:00", n + 1) - 6m * n))
}

// Returns a network that has been given these, in this order.
pub fn network_of(
  log: [Contact] = [],
  confirmed: [Contact] = [],
  storing: [Str] = [],
  stations: [Str] = [],
) -> Network {
  var network = Network()
  for seen in log { network.observe(seen) }
  for promised in confirmed { network.confirm(promised) }
  for node in storing { network.declare_storing(node) }
  for node in stations { network.declare_ground_station(node) }
  network
}

// Returns a bundle from north. It has 300,000 bytes, so it takes 30 s to cross a usual contact.
pub fn bundle_for(destination: Str, created: Moment) -> Bundle {
  Bundle { source: "north", destination, created, size: 300_000 }
}

pub fn pattern(passes: Int, period: Duration, last_start: Moment) -> Pattern {
  Pattern { pair: Pair("north", "sat"), period, passes, last_start }
}
