// Finds the route on which a bundle arrives soonest.
//
// This is Dijkstra's search, over hops and not nodes. A relay that doesn't store has to send before
// the contact that brought the bundle ends, so a later arrival over a longer contact can lead on
// where an earlier one can't. The first arrival at a storing node tries all of that node's
// contacts, so a later one leads nowhere, and no route comes back to it.
//
// The terms and lemmas of its proof are in proofs/routing.stet.

part proofs/routing

import ./contact { Contact, Node }
import ./hop { Basis, Bundle, Hop, earliest_hop }

// A contact that a route may use.
pub data Candidate { contact: Contact, basis: Basis }

// There are no hops if the bundle is created at its destination.
pub data Route { hops: List<Hop>, arrival: Moment }

// No hop starts before the bundle is created. Each starts before the previous contact ends, unless
// it leaves a storing node.
pub spec fn Route.is_in_time_order(self, bundle: Bundle, storing: [Node]) -> Bool {
  (every hop in @hops { bundle.created <= hop.start }) and every i in 1..@hops.size {
    storing.has(@hops[i].from) or @hops[i].start < @hops[i - 1].contact.end
  }
}

// Once a hop has left one of these nodes, no hop arrives there.
pub spec fn Route.never_returns_to(self, nodes: [Node]) -> Bool {
  every j in 0..@hops.size {
    every i in 0..j {
      if nodes.has(@hops[i].from) { @hops[j].to != @hops[i].from }
    }
  }
}

// The hops lead from the source to the destination, each fits its contact, and no node sends the
// bundle before it has all of it.
pub spec fn Route.delivers(self, bundle: Bundle) -> Bool {
  last = @hops.last() else return bundle.source == bundle.destination and @arrival == bundle.created
  @hops[0].from == bundle.source
    and last.to == bundle.destination
    and last.end == @arrival
    and (every hop in @hops { hop.fits(bundle.size) })
    and every i in 1..@hops.size {
      @hops[i].from == @hops[i - 1].to and @hops[i - 1].end <= @hops[i].start
    }
}

// Whether this is a route that the bundle could take over these candidates.
pub spec fn is_possible(
  route: Route,
  candidates: [Candidate],
  storing: Set<Node>,
  bundle: Bundle,
) -> Bool {
  route.is_in_time_order(bundle, storing.keys())
    and route.delivers(bundle)
    and every hop in route.hops { is_offered(hop, candidates) }
}

// A hop that the search has found, and the position of the step before it.
type Step { hop: Hop, previous: Size? }

// A step that the search has yet to go on from.
type Arrival { time: Moment, step: Size }

// Contacts that are already over are left out, since a network keeps them all.
pub fn candidates_for(bundle: Bundle, contacts: [Contact], basis: Basis) -> List<Candidate> {
  claim every candidate in result { candidate.basis == basis and contacts.has(candidate.contact) }
  claim every each in contacts {
    if each.end > bundle.created {
      any candidate in result { candidate.contact == each and candidate.basis == basis }
    }
  }

  contacts.filter(each => each.end > bundle.created).map(each => Candidate { contact: each, basis })
}

// Each round adds the steps that can follow the previous one, and then takes the queued step that
// ends soonest. The first that it takes at the destination ends the route. Untried has the contacts
// that each node has yet to send over.
pub fn earliest_route(candidates: [Candidate], storing: Set<Node>, bundle: Bundle) -> Route? {
  claim terminates
  claim if result is some(route) {
    route.is_in_time_order(bundle, storing.keys()) and route.delivers(bundle)
  }

  claim if result is some(route) {
    every hop in route.hops { is_offered(hop, candidates) }
  }

  claim if result is some(route) { route.never_returns_to(storing.keys()) }
  claim every other: Route {
    if is_possible(other, candidates, storing, bundle) {
      result is some(route) and route.arrival <= other.arrival
    }
  }

  if bundle.source == bundle.destination { return Route { hops: [], arrival: bundle.created } }

  var untried = departures(candidates), steps = List<Step>(), arrivals = Heap<Arrival>()
  var previous: Size? = none
  spec var now = bundle.created
  loop {
    invariant now == ready_after(previous, steps, bundle)

    // This is why the chain behind any step is a valid route, in whatever order they're explored.
    invariant are_sound(steps, candidates, storing, bundle)

    // This is why no chain comes back to a storing node.
    invariant leaves_each_once(steps, storing) and are_used_up(steps, untried, storing)
    invariant every step in steps { step.hop.from != bundle.destination }

    // Time only moves forward, so a contact that has been tried can't do better if it's tried
    // again.
    invariant is_queue(arrivals.items(), steps, now)
    invariant misses_nothing(steps, untried, now, candidates, bundle)

    // The search has gone on from the source, and from each step that has left the queue.
    invariant has_gone_on(previous, steps, arrivals.items(), candidates, storing, bundle)

    // Each round takes one arrival, and an arrival is only added by using up a departure.
    decreases arrivals.size + count_of(untried)

    known = steps.size
    add_steps(edit steps, edit untried, previous, candidates, storing, bundle)
    queue_steps(edit arrivals, steps, known, proof_only(now))
    proof no_route_beats_queue(arrivals.items(), steps, now, candidates, storing, bundle)
    next = try next_step(edit arrivals, steps, proof_only(now))
    if steps[next].hop.to == bundle.destination {
      return trace_back(steps, next, candidates, storing, bundle)
    }

    previous = next
    spec now = steps[next].hop.end
  }
}

// Queues the steps from first on. Now is the end of the step that the search has just gone on from.
fn queue_steps(edit arrivals: Heap<Arrival>, steps: [Step], first: Size, now: ProofOnly<Moment>) {
  proved require first <= steps.size
  proved require every at in first..steps.size { steps[at].hop.end >= now }

  // is_queue is a condition, and not required, for importers' sake. See RELEASING.md.
  claim if is_queue((old arrivals).items(), steps, now) { is_queue(arrivals.items(), steps, now) }
  claim arrivals.size == old arrivals.size + steps.size - first
  claim every at in 0..steps.size {
    if at >= first or is_queued(at, (old arrivals).items()) { is_queued(at, arrivals.items()) }
  }

  for step in first..steps.size {
    arrivals.push(Arrival { time: steps[step].hop.end, step }, is_sooner)
  }
}

// Takes the queued step that ends soonest, and returns its position.
fn next_step(edit arrivals: Heap<Arrival>, steps: [Step], now: ProofOnly<Moment>) -> Size? {
  claim (result is none) == (old arrivals.size == 0)

  // is_queue is a condition, and not required, for importers' sake. See RELEASING.md.
  claim if is_queue((old arrivals).items(), steps, now) and result is some(next) {
    next < steps.size
      and arrivals.size == old arrivals.size - 1
      and steps[next].hop.end >= now
      and is_queue(arrivals.items(), steps, steps[next].hop.end)
      and (every arrival in (old arrivals).items() { steps[next].hop.end <= arrival.time })
      and every at in 0..steps.size {
        if is_queued(at, (old arrivals).items()) { at == next or is_queued(at, arrivals.items()) }
      }
  }

  arrivals.pop(is_sooner)?.step
}

fn is_sooner(a: Arrival, b: Arrival) -> Bool { (a.time, a.step) < (b.time, b.step) }

// Lists the positions of each node's candidates, with the one that starts first at the end.
fn departures(candidates: [Candidate]) -> Map<Node, List<Size>> {
  claim are_latest_first(result, candidates)
  claim every at, candidate in candidates {
    waiting_at(result, candidate.contact.pair.first).has(at)
      and waiting_at(result, candidate.contact.pair.second).has(at)
  }

  var by_start = List.filled_by(candidates.size, at => (candidates[at].contact.start, at))
  prove every at in 0..candidates.size { by_start[at].1 == at }
  by_start.sort()
  prove every entry in by_start {
    0 <= entry.1 < candidates.size and candidates[entry.1].contact.start == entry.0
  }

  prove every at in 0..candidates.size {
    any entry in by_start { entry.1 == at }
  }

  prove every j in 0..by_start.size {
    every i in 0..j { by_start[i].0 <= by_start[j].0 }
  }

  var by_node = Map<Node, List<Size>>()
  for done, (_, at) in reverse by_start {
    invariant are_latest_first(by_node, candidates)
    invariant every _, waiting in by_node {
      every listed in waiting {
        every i in 0..done { by_start[i].0 <= candidates[listed].contact.start }
      }
    }

    invariant every i in done..by_start.size {
      waiting_at(by_node, candidates[by_start[i].1].contact.pair.first).has(by_start[i].1)
        and waiting_at(by_node, candidates[by_start[i].1].contact.pair.second).has(by_start[i].1)
    }

    pair = candidate_at(candidates, at).contact.pair
    by_node.get_or_insert(pair.first, []).push(at)
    by_node.get_or_insert(pair.second, []).push(at)
  }

  by_node
}

fn candidate_at(candidates: [Candidate], at: Size) -> read Candidate {
  candidates.get(at) else panic("departures lists only the candidates' positions")
}

// Adds each hop that can follow the previous step, or that can leave the source if there's none.
// Arrivals are handled in time order, so the first that can try a contact does at least as well as
// any later one would, and no contact is tried twice from the same node.
fn add_steps(
  edit steps: List<Step>,
  edit untried: Map<Node, List<Size>>,
  previous: Size?,
  candidates: [Candidate],
  storing: Set<Node>,
  bundle: Bundle,
) {
  require if previous is some(at) { at < steps.size }
  proved require is_orderly(steps, untried, candidates, storing)

  spec now = ready_after(previous, old steps, bundle)

  // These are conditions of the claims, and not required, for importers' sake. See RELEASING.md.
  spec were_sound = are_sound(old steps, candidates, storing, bundle)
  spec missed_nothing = misses_nothing(old steps, old untried, now, candidates, bundle)

  claim is_orderly(steps, untried, candidates, storing)
  claim only_adds_after(previous, now, old steps, steps)
  claim steps.size + count_of(untried) <= old steps.size + count_of(old untried)
  claim if were_sound { are_sound(steps, candidates, storing, bundle) }
  claim if missed_nothing { misses_nothing(steps, untried, now, candidates, bundle) }
  claim if were_sound and missed_nothing {
    is_explored(hop_of(previous, old steps), steps, candidates, storing, bundle)
  }

  before: Hop? = if previous is some(at) { steps[at].hop } else { none }
  node = before?.to else bundle.source
  ready = before?.end else bundle.created
  edit waiting = untried.get(node) else return
  while waiting.last() is some(at) {
    invariant only_adds_after(previous, ready, old steps, steps)
    invariant is_leaving(node, old steps, old untried, steps, waiting, candidates, storing)
    invariant if were_sound { are_sound(steps, candidates, storing, bundle) }
    invariant if missed_nothing {
      misses_nothing_at(node, steps, waiting, ready, candidates, bundle)
    }

    spec steps_then = steps
    spec waiting_then = waiting

    // Contacts are tried in the order they start, so if this one is too late, the rest are too.
    Candidate { contact, basis } = candidate_at(candidates, at)
    if before is some(hop) and not may_relay(hop, max(ready, contact.start), storing) { break }
    _ = waiting.pop()
    if earliest_hop(contact, basis, node, ready, bundle.size) is some(hop) {
      steps.push(Step { hop, previous })
    }

    proof trying_misses_nothing(node, steps_then, steps, waiting_then, ready, candidates, bundle)
  }

  // Only this node's contacts were touched, so the storing nodes that were used up still are.
  prove every other: Node {
    if other != node { waiting_at(untried, other) == waiting_at(old untried, other) }
  }

  proof matches_stay(old steps, steps)
}

// Whether a relay that got a bundle by this hop may start to send it on at this time.
fn may_relay(received: Hop, start: Moment, storing: Set<Node>) -> Bool {
  start < received.contact.end or storing.has(received.to)
}

// Returns the route that ends with the last step, by following each step to the one before it.
fn trace_back(
  steps: [Step],
  last: Size,
  candidates: [Candidate],
  storing: Set<Node>,
  bundle: Bundle,
) -> Route {
  require last < steps.size
  proved require lead_back(steps) and steps[last].hop.to == bundle.destination
  proved require leaves_each_once(steps, storing)
  proved require every step in steps { step.hop.from != bundle.destination }

  // This is a condition of the claims, and not required, for importers' sake. See RELEASING.md.
  spec is_sound = are_sound(steps, candidates, storing, bundle)

  claim terminates
  claim result.arrival == steps[last].hop.end
  claim if is_sound {
    is_possible(result, candidates, storing, bundle) and result.never_returns_to(storing.keys())
  }

  var hops: List<Hop> = [steps[last].hop], at = last
  while steps[at].previous is some(previous) {
    invariant is_traced(hops, steps, last, at, storing, bundle)
    invariant if is_sound { are_linked_backward(hops, candidates, storing, bundle) }
    decreases at

    hops.push(steps[previous].hop)
    at = previous
  }

  hops.reverse()
  prove if is_sound {
    every i in 1..hops.size { follows(hops[i], hops[i - 1], storing) }
  }

  Route { hops, arrival: steps[last].hop.end }
}

pub spec fn is_offered(hop: Hop, candidates: [Candidate]) -> Bool {
  any candidate in candidates {
    candidate.contact == hop.contact and candidate.basis == hop.basis
  }
}
