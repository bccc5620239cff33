// Makes every call on a network whose log, schedule and predictions are all large, so that work
// which grows with the product of any two of them takes minutes. The arguments give its shape: how
// many pairs share the contacts, and a Placement.
import contacts { Bundle, Contact, Inference, Network }

const contact_count = 200_000
const period = 5m

// Where a pair's confirmed contacts are, in relation to its predictions.
table Placement | replaces_them: Bool {
  before        | false
  between       | false
  on            | true
  across        | true
  after         | false
}

// Returns when the nth of a pair's confirmed contacts starts and ends. Its predictions start at
// each period from the epoch on, and last a minute.
fn Placement.span(self, n: Int, pass_count: Int) -> (Duration, Duration) {
  due = period * n
  whole = period * pass_count
  match self {
    :before => (due - whole, due - whole + 1m)
    :between => (due + 2m, due + 3m)
    :on => (due + 30s, due + 90s)
    :across => (-due, whole + due)
    :after => (due + whole, due + whole + 1m)
  }
}

fn try_shape(pair_count: Int, placement: Placement) {
  pass_count = contact_count / pair_count
  now = Moment.epoch()
  var network = Network()
  for n in reverse 0..pass_count {
    seen = now - period * (n + 1)
    (start, end) = placement.span(n, pass_count)
    for pair in 0..pair_count {
      network.observe(Contact("hub", "n{pair}", seen, seen + 1m, 1000))
      network.confirm(Contact("hub", "n{pair}", now + start, now + end, 1000))
    }
  }

  options = Inference { passes_ahead: pass_count }
  expected = if placement.replaces_them { 0 } else { contact_count }
  if network.patterns().size != pair_count { panic("every pair is steady") }
  if network.inferred_contacts(options).size != expected { panic("the predictions are wrong") }

  search_in_vain(network, now, options)

  network.declare_storing("hub")
  for pair in 0..pair_count { network.declare_storing("n{pair}") }
  search_in_vain(network, now, options)
}

// The search has to try everything before it gives up.
fn search_in_vain(network: Network, created: Moment, options: Inference) {
  bundle = Bundle { source: "hub", destination: "nowhere", created, size: 1 }
  if network.route(bundle) is not none or network.route_with_inferred(bundle, options) is not none {
    panic("no contact reaches the destination")
  }
}

fn main() {
  [pairs, placement] = Env.args() else panic("usage: shapes PAIRS PLACEMENT")
  try_shape(
    pairs.to_int() else panic("PAIRS is a number"),
    Placement.from_name(placement) else panic("PLACEMENT names a Placement"),
  )
}
