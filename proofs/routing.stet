// The terms and lemmas that the route search's proof uses.

part of routing

spec fn is_usable(hop: Hop, candidates: [Candidate], bundle: Bundle) -> Bool {
  hop.fits(bundle.size) and bundle.created <= hop.start and is_offered(hop, candidates)
}

spec fn follows(hop: Hop, before: Hop) -> Bool {
  hop.from == before.to and before.end <= hop.start < before.contact.end
}

// Every step is usable, and either leaves the source or follows an earlier step.
spec fn are_sound(steps: [Step], candidates: [Candidate], bundle: Bundle) -> Bool {
  every at, step in steps {
    is_usable(step.hop, candidates, bundle)
      and if step.previous is some(previous) {
        previous < at and follows(step.hop, steps[previous].hop)
      } else {
        step.hop.from == bundle.source
      }
  }
}

spec fn count_of(untried: Map<Node, List<Size>>) -> Int {
  untried.values().sum(waiting => waiting.size)
}
