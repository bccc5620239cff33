// The terms and lemmas that the route search's proof uses.

part of routing

spec fn is_usable(hop: Hop, candidates: [Candidate], bundle: Bundle) -> Bool {
  hop.fits(bundle.size) and bundle.created <= hop.start and is_offered(hop, candidates)
}

spec fn follows(hop: Hop, before: Hop, storing: Set<Node>) -> Bool {
  hop.from == before.to
    and before.end <= hop.start
    and (hop.start < before.contact.end or storing.has(hop.from))
}

// Each step follows an earlier one, or none.
spec fn lead_back(steps: [Step]) -> Bool {
  every at, step in steps {
    if step.previous is some(previous) { previous < at }
  }
}

// Every step is usable, and either leaves the source or follows an earlier step.
spec fn are_sound(
  steps: [Step],
  candidates: [Candidate],
  storing: Set<Node>,
  bundle: Bundle,
) -> Bool {
  every at, step in steps {
    is_usable(step.hop, candidates, bundle)
      and if step.previous is some(previous) {
        previous < at and follows(step.hop, steps[previous].hop, storing)
      } else {
        step.hop.from == bundle.source
      }
  }
}

// If the node stores, no step up to and including the last one leaves it.
spec fn is_new_if_storing(node: Node, steps: [Step], last: Int, storing: Set<Node>) -> Bool {
  every at, step in steps {
    if at <= last and storing.has(node) { step.hop.from != node }
  }
}

// Nothing had left a storing node before the step that the search went on from to leave it.
spec fn leaves_each_once(steps: [Step], storing: Set<Node>) -> Bool {
  every step in steps {
    if step.previous is some(previous) {
      is_new_if_storing(step.hop.from, steps, previous, storing)
    }
  }
}

// A storing node that some step leaves has no contact left to try.
spec fn are_used_up(steps: [Step], untried: Map<Node, List<Size>>, storing: Set<Node>) -> Bool {
  every step in steps {
    if storing.has(step.hop.from) { waiting_at(untried, step.hop.from).is_empty() }
  }
}

spec fn count_of(untried: Map<Node, List<Size>>) -> Int {
  untried.values().sum(waiting => waiting.size)
}

spec fn waiting_at(untried: Map<Node, List<Size>>, node: Node) -> [Size] {
  if untried.get(node) is some(waiting) { waiting } else { [] }
}

// These are positions of candidates, with the one that starts first at the end.
spec fn is_latest_first(waiting: [Size], candidates: [Candidate]) -> Bool {
  (every at in waiting { at < candidates.size }) and every j in 0..waiting.size {
    every i in 0..j {
      candidates[waiting[j]].contact.start <= candidates[waiting[i]].contact.start
    }
  }
}

spec fn are_latest_first(untried: Map<Node, List<Size>>, candidates: [Candidate]) -> Bool {
  every _, waiting in untried { is_latest_first(waiting, candidates) }
}

// What add_steps needs and keeps, whether or not the steps are sound.
spec fn is_orderly(
  steps: [Step],
  untried: Map<Node, List<Size>>,
  candidates: [Candidate],
  storing: Set<Node>,
) -> Bool {
  lead_back(steps)
    and leaves_each_once(steps, storing)
    and are_used_up(steps, untried, storing)
    and are_latest_first(untried, candidates)
}

// The old steps stay, and each new one follows the previous step and doesn't end before now.
spec fn only_adds_after(previous: Size?, now: Moment, before: [Step], after: [Step]) -> Bool {
  after.size >= before.size and before.is_prefix_of(after) and every at in before.size..after.size {
    after[at].previous == previous and after[at].hop.end >= now
  }
}

// The search is partway through a node's contacts, and waiting has those that are left. Each new
// step leaves that node, and has used one up.
spec fn is_leaving(
  node: Node,
  first_steps: [Step],
  first_untried: Map<Node, List<Size>>,
  steps: [Step],
  waiting: [Size],
  candidates: [Candidate],
  storing: Set<Node>,
) -> Bool {
  first_size = waiting_at(first_untried, node).size
  lead_back(steps)
    and leaves_each_once(steps, storing)
    and is_latest_first(waiting, candidates)
    and waiting.size <= first_size
    and steps.size + waiting.size <= first_steps.size + first_size
    and every at in first_steps.size..steps.size { steps[at].hop.from == node }
}

spec fn is_waiting(hop: Hop, waiting: [Size], candidates: [Candidate]) -> Bool {
  any at in waiting {
    at < candidates.size and candidates[at].contact == hop.contact
  }
}

// Some step crosses the hop's contact in the same direction, and arrives no later. Whatever can
// follow the hop can then follow that step.
spec fn is_matched(hop: Hop, steps: [Step]) -> Bool {
  any step in steps {
    step.hop.contact == hop.contact and step.hop.to == hop.to and step.hop.end <= hop.end
  }
}

// Each hop that could start from now on is matched already, or its contact is still to be tried.
spec fn misses_nothing(
  steps: [Step],
  untried: Map<Node, List<Size>>,
  now: Moment,
  candidates: [Candidate],
  bundle: Bundle,
) -> Bool {
  every hop: Hop {
    if is_usable(hop, candidates, bundle) and hop.start >= now {
      is_matched(hop, steps) or is_waiting(hop, waiting_at(untried, hop.from), candidates)
    }
  }
}

// The same, for the hops that leave one node.
spec fn misses_nothing_at(
  node: Node,
  steps: [Step],
  waiting: [Size],
  now: Moment,
  candidates: [Candidate],
  bundle: Bundle,
) -> Bool {
  every hop: Hop {
    if is_usable(hop, candidates, bundle) and hop.start >= now and hop.from == node {
      is_matched(hop, steps) or is_waiting(hop, waiting, candidates)
    }
  }
}

// When the bundle can go on from a step, or from the source if there's none.
spec fn ready_after(previous: Size?, steps: [Step], bundle: Bundle) -> Moment {
  if previous is some(at) and at < steps.size { steps[at].hop.end } else { bundle.created }
}

// Each hop that can follow this one is matched, or each that can leave the source if there's none.
spec fn is_explored(
  before: Hop?,
  steps: [Step],
  candidates: [Candidate],
  storing: Set<Node>,
  bundle: Bundle,
) -> Bool {
  every hop: Hop {
    if is_usable(hop, candidates, bundle)
        and (if before is some(received) {
          follows(hop, received, storing)
        } else {
          hop.from == bundle.source
        }) {
      is_matched(hop, steps)
    }
  }
}

spec fn hop_of(previous: Size?, steps: [Step]) -> Hop? {
  if previous is some(at) and at < steps.size { steps[at].hop } else { none }
}

proof fn matches_stay(before: [Step], after: [Step]) {
  require before.is_prefix_of(after)
  claim every hop: Hop {
    if is_matched(hop, before) { is_matched(hop, after) }
  }
}

// Once every hop over the last waiting contact is matched, that contact needn't wait any longer.
proof fn trying_misses_nothing(
  node: Node,
  before: [Step],
  after: [Step],
  waiting: [Size],
  now: Moment,
  candidates: [Candidate],
  bundle: Bundle,
) {
  require before.is_prefix_of(after) and waiting.size > 0
  require waiting[waiting.size - 1] < candidates.size

  spec tried = candidates[waiting[waiting.size - 1]].contact
  spec rest = waiting[..waiting.size - 1]

  require every hop: Hop {
    if is_usable(hop, candidates, bundle)
        and hop.start >= now
        and hop.from == node
        and hop.contact == tried {
      is_matched(hop, after)
    }
  }

  claim if misses_nothing_at(node, before, waiting, now, candidates, bundle) {
    misses_nothing_at(node, after, rest, now, candidates, bundle)
  }
}

// The arrivals are a heap of steps, none of which ends before now.
spec fn is_queue(arrivals: [Arrival], steps: [Step], now: Moment) -> Bool {
  is_heap(arrivals, is_sooner) and every arrival in arrivals {
    arrival.step < steps.size
      and arrival.time == steps[arrival.step].hop.end
      and arrival.time >= now
  }
}

spec fn is_queued(step: Int, arrivals: [Arrival]) -> Bool {
  any arrival in arrivals { arrival.step == step }
}

// The search has gone on from this hop, since it isn't the end of a route.
spec fn is_settled(
  hop: Hop,
  steps: [Step],
  candidates: [Candidate],
  storing: Set<Node>,
  bundle: Bundle,
) -> Bool {
  hop.to != bundle.destination and is_explored(hop, steps, candidates, storing, bundle)
}

// The search has gone on from the source and from each step that has left the queue, apart from the
// previous one, which it's about to go on from.
spec fn has_gone_on(
  previous: Size?,
  steps: [Step],
  arrivals: [Arrival],
  candidates: [Candidate],
  storing: Set<Node>,
  bundle: Bundle,
) -> Bool {
  has_left_source = previous is some(at)
    and at < steps.size
    and steps[at].hop.to != bundle.destination
    and is_explored(none, steps, candidates, storing, bundle)

  (previous is none or has_left_source) and every step in 0..steps.size {
    previous == step
      or is_queued(step, arrivals)
      or is_settled(steps[step].hop, steps, candidates, storing, bundle)
  }
}

// No route arrives before the soonest step that's queued, and there's none if no step is.
proof fn no_route_beats_queue(
  arrivals: [Arrival],
  steps: [Step],
  now: Moment,
  candidates: [Candidate],
  storing: Set<Node>,
  bundle: Bundle,
) {
  require bundle.source != bundle.destination and is_queue(arrivals, steps, now)
  require is_explored(none, steps, candidates, storing, bundle)
  require has_gone_on(none, steps, arrivals, candidates, storing, bundle)
  claim every route: Route {
    if is_possible(route, candidates, storing, bundle) {
      any arrival in arrivals { arrival.time <= route.arrival }
    }
  } by {
    passes_through_queue(route, arrivals, steps, now, candidates, storing, bundle)
  }
}

// Follow any route from its source. Each hop is matched by a step, until one of those is still
// queued. That has to happen by the last hop, since no step at the destination is settled.
proof fn passes_through_queue(
  route: Route,
  arrivals: [Arrival],
  steps: [Step],
  now: Moment,
  candidates: [Candidate],
  storing: Set<Node>,
  bundle: Bundle,
) {
  require is_possible(route, candidates, storing, bundle) and bundle.source != bundle.destination
  require is_queue(arrivals, steps, now) and is_explored(none, steps, candidates, storing, bundle)
  require every at in 0..steps.size {
    is_queued(at, arrivals) or is_settled(steps[at].hop, steps, candidates, storing, bundle)
  }

  claim any arrival in arrivals { arrival.time <= route.arrival }

  prove every i in 0..route.hops.size {
    is_matched(route.hops[i], steps)
      or any arrival in arrivals { arrival.time <= route.hops[i].end }
  }
}

// The hops run backward from the last step to the one at this position. None leaves the
// destination, and no two leave the same storing node.
spec fn is_traced(
  hops: [Hop],
  steps: [Step],
  last: Int,
  at: Int,
  storing: Set<Node>,
  bundle: Bundle,
) -> Bool {
  hops.size > 0
    and 0 <= at <= last < steps.size
    and hops[0] == steps[last].hop
    and hops[hops.size - 1] == steps[at].hop
    and (every hop in hops { hop.from != bundle.destination })
    and (every i in 0..hops.size - 1 { is_new_if_storing(hops[i].from, steps, at, storing) })
    and every j in 0..hops.size {
      every i in 0..j {
        if storing.has(hops[i].from) { hops[i].from != hops[j].from }
      }
    }
}

// Every hop is usable, and follows the next in the list.
spec fn are_linked_backward(
  hops: [Hop],
  candidates: [Candidate],
  storing: Set<Node>,
  bundle: Bundle,
) -> Bool {
  (every hop in hops { is_usable(hop, candidates, bundle) })
    and every i in 1..hops.size { follows(hops[i - 1], hops[i], storing) }
}
