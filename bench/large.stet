// Runs a year of passes for 40 pairs, routes of 50,000 hops and a long schedule, to catch work
// that's quadratic.
import contacts { Bundle, Contact, Inference, Network }

const pair_count = 40
const orbit_count = 5840
const orbit = 90m

fn a_year_of_passes() {
  var log = "node_a,node_b,start,end,bytes\n"
  for n in reverse 0..orbit_count {
    for pair in 0..pair_count {
      start = Moment.epoch() + orbit * n + pair * 1m
      log.add("n{pair},n{pair + 1},{start},{start + 10m},{1_000_000 + n}\n")
    }
  }

  var network = Network()
  network.observe_csv(log)
  if network.patterns().size != pair_count { panic("every pair is steady") }
  if network.inferred_contacts().size != pair_count * 48 { panic("each has 48 predictions") }

  created = Moment.epoch() + orbit * orbit_count
  bundle = Bundle { source: "n0", destination: "n{pair_count}", created, size: 1000 }
  route = network.route_with_inferred(bundle) else panic("the predictions form a chain")
  if route.arrival != created + (pair_count - 1) * 1m + 600ms { panic("the arrival is wrong") }
}

fn a_long_route() {
  hop_count = 50_000
  var network = Network()
  for n in 0..hop_count {
    start = Moment.epoch() + n * 1m
    network.confirm(Contact("n{n}", "n{n + 1}", start, start + 2m, 1000))
    network.confirm(Contact("n0", "dead end", start, start + 2m, 1000))
  }

  bundle = Bundle { source: "n0", destination: "n{hop_count}", created: Moment.epoch(), size: 1 }
  if network.route(bundle)?.hops.size != hop_count { panic("the route follows the whole chain") }
}

// Every relay stores, and has to wait. A prediction gets to the first one sooner, but gains
// nothing in the end, so the marked call searches the whole chain twice.
fn a_long_stored_route() {
  hop_count = 50_000
  now = Moment.epoch()
  var network = Network()
  for n in 0..hop_count {
    start = now + (n + 1) * 1h
    network.confirm(Contact("n{n}", "n{n + 1}", start, start + 2m, 1000))
    network.declare_storing("n{n}")
  }

  for n in 1..=4 {
    network.observe(Contact("n0", "n1", now - orbit * n, now - orbit * n + 2m, 1000))
  }

  bundle = Bundle { source: "n0", destination: "n{hop_count}", created: now, size: 1 }
  route = network.route_with_inferred(bundle) else panic("every relay stores")
  if route.hops.size != hop_count { panic("the route follows the whole chain") }
  if route.hops.any(hop => hop.basis == :inferred) { panic("no prediction is needed") }
}

// A link opens every five minutes. Its last two years were confirmed, and the next two are wanted.
fn a_long_schedule() {
  pass_count = 210_000
  var network = Network()
  for n in 0..pass_count {
    start = Moment.epoch() + n * 5m
    pass = Contact("mast", "buoy", start, start + 1m, 1000)
    network.confirm(pass)
    network.observe(pass)
  }

  if network.inferred_contacts(Inference { passes_ahead: pass_count }).size != pass_count {
    panic("the confirmed contacts are all over, so they replace no prediction")
  }
}

fn main() {
  a_year_of_passes()
  a_long_route()
  a_long_stored_route()
  a_long_schedule()
}
