// A program saves all that its network lists, and builds a new one from that after a restart.
// Unless a case says otherwise, a contact is between north and sat on 7 January 2027, lasts 10
// minutes and has 6,000,000 bytes.

import contacts { Contact, Network }
import time

fn at(clock: Str, day: Int = 7) -> Moment {
  time.parse("2027-01-{day.zero_pad(2)}T{clock}:00Z") else panic("a test's time is invalid")
}

// Returns passes that are 95 minutes apart.
fn orbits(
  count: Size,
  first: Moment,
  length: Duration = 10m,
  volume: Int = 6_000_000,
) -> List<Contact> {
  List.filled_by(count, n => {
    Contact("north", "sat", first + 95m * n, first + 95m * n + length, volume)
  })
}

fn base_log() -> List<Contact> { orbits(6, at("00:00")) }

fn rebuilt(before: Network) -> Network {
  var network = Network()
  for seen in before.observed_contacts() { network.observe(seen) }
  for promised in before.confirmed_contacts() { network.confirm(promised) }
  for node in before.storing_nodes() { network.declare_storing(node) }
  for node in before.ground_stations() { network.declare_ground_station(node) }
  network
}

test "a forgotten pass still caps predictions after a restart" {
  var network = Network()
  for seen in orbits(1, at("22:25", 6), 2m, 500_000) + base_log() { network.observe(seen) }
  expect network.forget_ended_by(at("00:00")) == 1
  expect rebuilt(network).inferred_contacts() == orbits(48, at("09:30"), 2m, 500_000)
}
