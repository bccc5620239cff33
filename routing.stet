// Finds the route on which a bundle arrives soonest.
//
// This is Dijkstra's search, over hops and not nodes. A relay has to send before the contact that
// brought the bundle ends, so a later arrival over a longer contact can lead on where an earlier
// one can't.

part proofs/routing

import ./contact { Contact, Node }
import ./hop { Basis, Bundle, Hop, earliest_hop }

// A contact that a route may use.
pub data Candidate { contact: Contact, basis: Basis }

// There are no hops if the bundle is created at its destination.
pub data Route { hops: List<Hop>, arrival: Moment }

// Each hop starts before the previous contact ends, and never before the bundle is created.
pub spec fn Route.is_in_time_order(self, bundle: Bundle) -> Bool {
  (every hop in @hops { bundle.created <= hop.start })
    and every i in 1..@hops.size { @hops[i].start < @hops[i - 1].contact.end }
}

// The hops lead from the source to the destination, each fits its contact, and no node sends the
// bundle before it has all of it.
pub spec fn Route.delivers(self, bundle: Bundle) -> Bool {
  last = @hops.last() else return bundle.source == bundle.destination and @arrival == bundle.created
  @hops[0].from == bundle.source
    and last.to == bundle.destination
    and last.end == @arrival
    and (every hop in @hops { hop.fits(bundle.size) })
    and every i in 1..@hops.size {
      @hops[i].from == @hops[i - 1].to and @hops[i - 1].end <= @hops[i].start
    }
}

// A hop that the search has found, and the position of the step before it.
type Step { hop: Hop, previous: Size? }

// A step that the search has yet to go on from.
type Arrival { time: Moment, step: Size }

pub fn earliest_route(candidates: [Candidate], bundle: Bundle) -> Route? {
  claim terminates
  claim if result is some(route) { route.is_in_time_order(bundle) and route.delivers(bundle) }
  claim if result is some(route) {
    every hop in route.hops { is_offered(hop, candidates) }
  }

  if bundle.source == bundle.destination { return Route { hops: [], arrival: bundle.created } }

  var untried = departures(candidates), steps = List<Step>(), arrivals = Heap<Arrival>()
  var previous: Size? = none
  loop {
    // This is why the chain behind any step is a valid route, in whatever order they're explored.
    invariant are_sound(steps, candidates, bundle)

    // Each round takes one arrival, and an arrival is only added by using up a departure.
    decreases arrivals.size + count_of(untried)

    known = steps.size
    add_steps(edit steps, edit untried, previous, candidates, bundle)
    spec waiting = arrivals.size
    for step in known..steps.size {
      invariant arrivals.size == waiting + step - known

      arrivals.push(Arrival { time: steps[step].hop.end, step }, is_sooner)
    }

    next = (try arrivals.pop(is_sooner)).step
    if next >= steps.size { panic("every arrival is one of the steps") }
    if steps[next].hop.to == bundle.destination {
      return trace_back(steps, next, candidates, bundle)
    }

    previous = next
  }
}

fn is_sooner(a: Arrival, b: Arrival) -> Bool { (a.time, a.step) < (b.time, b.step) }

// Lists the positions of each node's candidates, with the one that starts first at the end.
fn departures(candidates: [Candidate]) -> Map<Node, List<Size>> {
  var by_start = List.filled_by(candidates.size, at => (candidates[at].contact.start, at))
  by_start.sort()

  var by_node = Map<Node, List<Size>>()
  for (_, at) in reverse by_start {
    pair = candidate_at(candidates, at).contact.pair
    by_node.get_or_insert(pair.first, []).push(at)
    by_node.get_or_insert(pair.second, []).push(at)
  }

  by_node
}

fn candidate_at(candidates: [Candidate], at: Size) -> read Candidate {
  candidates.get(at) else panic("departures lists only the candidates' positions")
}

// Adds each hop that can follow the previous step, or that can leave the source if there's none.
// Arrivals are handled in time order, so the first that can try a contact does at least as well as
// any later one would, and no contact is tried twice from the same node.
fn add_steps(
  edit steps: List<Step>,
  edit untried: Map<Node, List<Size>>,
  previous: Size?,
  candidates: [Candidate],
  bundle: Bundle,
) {
  require if previous is some(at) { at < steps.size }
  proved require are_sound(steps, candidates, bundle)
  claim are_sound(steps, candidates, bundle)
  claim steps.size >= old steps.size
  claim steps.size + count_of(untried) <= old steps.size + count_of(old untried)

  before: Hop? = if previous is some(at) { steps[at].hop } else { none }
  node = before?.to else bundle.source
  ready = before?.end else bundle.created
  edit waiting = untried.get(node) else return
  spec at_first = waiting.size
  while waiting.last() is some(at) {
    invariant are_sound(steps, candidates, bundle)
    invariant (old steps).is_prefix_of(steps)
    invariant steps.size + waiting.size <= old steps.size + at_first

    Candidate { contact, basis } = candidate_at(candidates, at)
    if before is some(hop) and not may_relay(hop, max(ready, contact.start)) { break }
    _ = waiting.pop()
    if earliest_hop(contact, basis, node, ready, bundle.size) is some(hop) {
      steps.push(Step { hop, previous })
    }
  }
}

// Whether a relay that got a bundle by this hop may start to send it on at this time.
fn may_relay(received: Hop, start: Moment) -> Bool { start < received.contact.end }

fn trace_back(steps: [Step], last: Size, candidates: [Candidate], bundle: Bundle) -> Route {
  require last < steps.size
  proved require are_sound(steps, candidates, bundle) and steps[last].hop.to == bundle.destination
  claim terminates
  claim result.is_in_time_order(bundle) and result.delivers(bundle)
  claim every hop in result.hops { is_offered(hop, candidates) }

  var hops: List<Hop> = [steps[last].hop], at = last
  while steps[at].previous is some(previous) {
    invariant hops[0] == steps[last].hop and hops[hops.size - 1] == steps[at].hop
    invariant every hop in hops { is_usable(hop, candidates, bundle) }
    invariant every i in 1..hops.size { follows(hops[i - 1], hops[i]) }
    decreases at

    hops.push(steps[previous].hop)
    at = previous
  }

  hops.reverse()
  Route { hops, arrival: steps[last].hop.end }
}

pub spec fn is_offered(hop: Hop, candidates: [Candidate]) -> Bool {
  any candidate in candidates {
    candidate.contact == hop.contact and candidate.basis == hop.basis
  }
}
