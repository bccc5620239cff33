// Forgets most of a large log, and then calls the network so often that it would take minutes if
// the calls still worked through what was forgotten.
import contacts { Bundle, CapRecord, Contact, Network }

const orbit = 90m
const day = 24h

// Each pair's first entry is its worst.
fn log_orbit(edit network: Network, pair_count: Int, n: Int) {
  start = Moment.epoch() + orbit * n
  for pair in 0..pair_count {
    network.observe(Contact("hub", "n{pair}", start, start + 10m, 1000 + n))
  }
}

fn expect_predictions(network: Network, count: Int) {
  predicted = network.inferred_contacts()
  if predicted.size != count { panic("the predictions are wrong") }
  if predicted.any(next => next.volume != 1000) { panic("the worst entry still counts") }
}

fn forget_all_but_four(pair_count: Int, orbit_count: Int, call_count: Int) {
  var network = Network()
  for n in reverse 0..orbit_count { log_orbit(edit network, pair_count, n) }

  forgotten = network.forget_ended_by(Moment.epoch() + orbit * (orbit_count - 4))
  if forgotten != pair_count * (orbit_count - 4) { panic("four entries of each pair remain") }

  bundle = Bundle { source: "hub", destination: "n0", created: Moment.epoch(), size: 1 }
  for _ in 0..call_count {
    expect_predictions(network, pair_count * 48)
    if network.route_with_inferred(bundle) is none { panic("the pair is predicted") }
  }
}

// Every day, an operator forgets all but the last 30 days.
fn keep_a_month(day_count: Int) {
  pair_count = 40
  var network = Network()
  for today in 0..day_count {
    for n in 0..16 { log_orbit(edit network, pair_count, today * 16 + n) }
    forgotten = network.forget_ended_by(Moment.epoch() + day * (today - 29))
    if forgotten != (if today < 30 { 0 } else { pair_count * 16 }) { panic("one day is forgotten") }
  }

  expect_predictions(network, pair_count * 48)
}

// Every pair has a record, which a new network is given along with the entries that remain.
fn restart(pair_count: Int) {
  var before = Network(), network = Network()
  for n in 0..5 { log_orbit(edit before, pair_count, n) }
  _ = before.forget_ended_by(Moment.epoch() + orbit)

  for seen in before.observed_contacts() { network.observe(seen) }
  for CapRecord { pair, volume, duration } in before.cap_records() {
    network.add_cap_record(pair.first, pair.second, volume, duration)
  }

  if network.cap_records() != before.cap_records() { panic("each pair keeps its record") }
  expect_predictions(network, pair_count * 48)
}

fn main() {
  forget_all_but_four(pair_count: 1, orbit_count: 230_000, call_count: 10_000)
  forget_all_but_four(pair_count: 40, orbit_count: 5840, call_count: 1)
  forget_all_but_four(pair_count: 10_000, orbit_count: 23, call_count: 1)
  keep_a_month(365)
  restart(50_000)
}
