// Compares routes with a slow model that tries every chain of contacts. Times are in microseconds,
// so that small numbers reach the ties and the rounding.

import contacts { Bundle, Contact, Inference, Network, Route, Steadiness }
import random
import ./setup { at_micros }

type Place = Int where 0 <= it < 5
type Small = Int where 1 <= it <= 20
type Link { a: Place, b: Place, start: Small, length: Small, volume: Small }
type Job { source: Place, destination: Place, created: Small, size: Small }

// The bundle is at `node` when `ready` comes, and has to start its next hop before `deadline`.
type State { node: Text, ready: Int, deadline: Int }

// Lists every state that the bundle can reach, and returns the soonest at its destination.
fn soonest(usable: [Contact], storing: [Text], bundle: Bundle) -> Int? {
  var states: List<State> = [
    State { node: bundle.source, ready: bundle.created.micros(), deadline: Int.max_value() },
  ]

  var done = 0
  while done < states.size {
    State { node, ready, deadline } = copy states[done]
    done += 1
    for contact in usable {
      if contact.pair.first != node and contact.pair.second != node { continue }
      (opens, closes) = (contact.start.micros(), contact.end.micros())
      start = max(ready, opens)
      var end = start
      while end <= closes and (end - start) * contact.volume < bundle.size * (closes - opens) {
        end += 1
      }

      if start >= deadline or end > closes { continue }

      other = if contact.pair.first == node { contact.pair.second } else { contact.pair.first }
      next_deadline = if storing.has(other) { Int.max_value() } else { closes }
      states.push_unique(State { node: other, ready: end, deadline: next_deadline })
    }
  }

  states.filter(state => state.node == bundle.destination).map(state => state.ready).min()
}

fn Link.contact(self) -> Contact {
  Contact("n{@a}", "n{@b}", at_micros(@start), at_micros(@start + @length), @volume)
}

fn Job.bundle(self) -> Bundle {
  Bundle {
    source: "n{@source}",
    destination: "n{@destination}",
    created: at_micros(@created),
    size: @size,
  }
}

// Expects that only storing nodes wait past their contact's end, and that none is visited twice.
// Returns how many such waits there are.
fn count_waits(route: Route, storing: [Text]) -> Int {
  first = route.hops.first() else return 0
  visited = route.hops.map(hop => hop.to) + [first.from]
  expect storing.all(node => visited.count(one => one == node) <= 1)

  var waits = 0
  for at in 1..route.hops.size {
    if route.hops[at].start < route.hops[at - 1].contact.end { continue }
    expect storing.has(route.hops[at].from)
    waits += 1
  }

  waits
}

// Returns the route, once it has been compared with the model's.
fn compare(links: [Link], job: Job, storing_places: [Place] = []) -> Route? {
  storing = storing_places.map(place => "n{place}")
  usable = links.filter(link => link.a != link.b).map(link => link.contact())
  var network = Network()
  for contact in usable { network.confirm(contact) }
  for node in storing { network.declare_storing(node) }

  route = network.route(job.bundle())
  expect route.map(found => found.arrival.micros()) == soonest(usable, storing, job.bundle())
  if route is some(found) { _ = count_waits(found, storing) }
  route
}

test "a route is found whenever there is one, and none is sooner" (links: [Link; 6], job: Job) {
  _ = compare(links, job)
}

test "the same holds whichever nodes store" (links: [Link; 6], job: Job, storing: [Place; 3]) {
  _ = compare(links, job, storing[..each(1..=3)])
}

// Returns links that mostly join neighbors, from place 0 to place 4.
fn busy_links(edit rng: random.Rng, count: Int, longest: Int) -> List<Link> {
  var links = List<Link>()
  for _ in 0..count {
    a = rng.below(4)
    b = min(a + 1 + rng.below(5) / 4, 4)
    start = 1 + rng.below(20)
    links.push(Link { a, b, start, length: 1 + rng.below(longest), volume: 1 + rng.below(12) })
  }

  links
}

test "the same holds in busy networks, where routes are longer" {
  var rng = random.new(1), long_routes = 0
  for _ in 0..3000 {
    links = busy_links(edit rng, count: 8, longest: 20)
    job = Job { source: 0, destination: 4, created: 1 + rng.below(5), size: 1 + rng.below(3) }
    if compare(links, job) is some(route) and route.hops.size >= 3 { long_routes += 1 }
  }

  expect long_routes >= 100
}

test "the same holds where contacts are short, so that storing nodes have to wait" {
  var rng = random.new(1), waits = 0
  for _ in 0..3000 {
    links = busy_links(edit rng, count: 14, longest: 6)
    job = Job { source: 0, destination: 4, created: 1 + rng.below(5), size: 1 + rng.below(3) }
    var storing = List<Place>()
    for _ in 0..1 + rng.below(4) { storing.push(rng.below(5)) }
    route = compare(links, job, storing) else continue
    waits += count_waits(route, storing.map(place => "n{place}"))
  }

  expect waits >= 200
}

test "a bundle that could bounce between parallel contacts still has no route" {
  link = Link { a: 0, b: 4, start: 20, length: 20, volume: 20 }
  expect compare([link; 6], Job { source: 4, destination: 3, created: 19, size: 1 }) is none
}

// Returns a chain of four nodes. Each neighboring pair has logged a few passes that are more or
// less evenly spaced, the last of which starts by 10 us. A few contacts are confirmed too.
fn chain_with_history(edit rng: random.Rng) -> Network {
  var network = Network()
  for a in 0..3 {
    period = 9 + rng.below(3)
    var start = rng.below(11)
    for _ in 0..3 + rng.below(3) {
      end = start + 5 + rng.below(4)
      network.observe(
        Contact("n{a}", "n{a + 1}", at_micros(start), at_micros(end), 4 + rng.below(12))
      )
      start -= period + rng.below(5) / 4
    }
  }

  for _ in 0..rng.below(5) {
    a = rng.below(3)
    start = 1 + rng.below(20)
    link = Link { a, b: a + 1, start, length: 1 + rng.below(20), volume: 1 + rng.below(12) }
    network.confirm(link.contact())
  }

  network
}

test "the marked call finds the soonest route over what's confirmed and what's listed as inferred" {
  storing: List<Text> = each([], ["n1"], ["n0", "n2"])
  var rng = random.new(1), mixed_routes = 0, passes_under_way = 0
  for _ in 0..3000 {
    var network = chain_with_history(edit rng)
    for node in storing { network.declare_storing(node) }
    steadiness = Steadiness {
      min_passes: 3 + rng.below(2),
      tolerance_percent: rng.below(40),
      longest_dropout: 0s,  // These passes are only microseconds apart.
    }

    options = Inference { steadiness, passes_ahead: rng.below(5) }
    job = Job {
      source: 0,
      destination: 1 + rng.below(3),
      created: 1 + rng.below(20),
      size: 1 + rng.below(3),
    }

    bundle = job.bundle()
    confirmed = network.confirmed_contacts()
    inferred = network.inferred_contacts(options)

    expect network.route(bundle).map(found => found.arrival.micros())
      == soonest(confirmed, storing, bundle)
    route = network.route_with_inferred(bundle, options)
    expect route.map(found => found.arrival.micros())
      == soonest(inferred + confirmed, storing, bundle)
    if route is some(found) { _ = count_waits(found, storing) }

    hops = route?.hops else continue
    for hop in hops {
      expect (if hop.basis == :inferred { inferred[..] } else { confirmed }).has(hop.contact)
    }

    if hops.any(hop => hop.basis != hops[0].basis) { mixed_routes += 1 }
    if hops[0].basis == :inferred and hops[0].contact.start < bundle.created {
      passes_under_way += 1
    }
  }

  expect mixed_routes >= 50 and passes_under_way >= 50
}

test "the marked call uses a prediction just when confirmed contacts alone would be later" {
  storing: List<Text> = each([], ["n1", "n2"])
  var rng = random.new(1), ties = 0, gains = 0
  for _ in 0..2000 {
    var network = chain_with_history(edit rng)
    for node in storing { network.declare_storing(node) }
    for link in busy_links(edit rng, count: 8, longest: 8) { network.confirm(link.contact()) }

    bundle = Job { source: 0, destination: 4, created: 1, size: 1 }.bundle()
    steadiness = Steadiness { min_passes: 3, tolerance_percent: 20, longest_dropout: 0s }
    route = network.route_with_inferred(bundle, Inference { steadiness }) else continue
    is_tie = soonest(network.confirmed_contacts(), storing, bundle) == route.arrival.micros()
    expect route.hops.all(hop => hop.basis == :confirmed) == is_tie
    if is_tie { ties += 1 } else { gains += 1 }
  }

  expect ties >= 100 and gains >= 100
}
