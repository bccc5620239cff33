// Compares routes with a slow model that tries every chain of contacts. Times are in microseconds,
// so that small numbers reach the ties and the rounding.

import contacts { Bundle, Contact, Network }
import random

type Place = Int where 0 <= it < 5
type Small = Int where 1 <= it <= 20
type Link { a: Place, b: Place, start: Small, length: Small, volume: Small }
type Job { source: Place, destination: Place, created: Small, size: Small }

// The bundle is at `place` when `ready` comes, and has to start its next hop before `deadline`.
type State { place: Int, ready: Int, deadline: Int }

// Lists every state that the bundle can reach, and returns the soonest at its destination.
fn soonest(links: [Link], job: Job) -> Int? {
  var states: List<State> = [
    State { place: job.source, ready: job.created, deadline: Int.max_value() },
  ]

  var done = 0
  while done < states.size {
    State { place, ready, deadline } = states[done]
    done += 1
    for link in links {
      if link.a != place and link.b != place { continue }
      start = max(ready, link.start)
      closes = link.start + link.length
      var end = start
      while (end - start) * link.volume < job.size * link.length { end += 1 }
      if start >= deadline or end > closes { continue }

      other = if link.a == place { link.b } else { link.a }
      states.push_unique(State { place: other, ready: end, deadline: closes })
    }
  }

  states.filter(state => state.place == job.destination).map(state => state.ready).min()
}

fn moment(micros: Int) -> Moment { Moment.epoch() + micros * 1us }

// Returns how many hops the route has, or 0 if there's none.
fn compare(drawn: [Link], job: Job) -> Int {
  links = drawn.filter(link => link.a != link.b)
  var network = Network()
  for link in links {
    end = moment(link.start + link.length)
    network.confirm(Contact("n{link.a}", "n{link.b}", moment(link.start), end, link.volume))
  }

  route = network.route(Bundle {
    source: "n{job.source}",
    destination: "n{job.destination}",
    created: moment(job.created),
    size: job.size,
  })

  expect route.map(found => found.arrival.micros()) == soonest(links, job)
  route?.hops.size else 0
}

test "a route is found whenever there is one, and none is sooner" (links: [Link; 6], job: Job) {
  _ = compare(links, job)
}

test "the same holds in busy networks, where routes are longer" {
  var rng = random.new(1), long_routes = 0
  for _ in 0..3000 {
    var links = List<Link>()
    for _ in 0..8 {
      a = rng.below(4)
      b = min(a + 1 + rng.below(5) / 4, 4)
      start = 1 + rng.below(20)
      links.push(Link { a, b, start, length: 1 + rng.below(20), volume: 1 + rng.below(12) })
    }

    job = Job { source: 0, destination: 4, created: 1 + rng.below(5), size: 1 + rng.below(3) }
    if compare(links, job) >= 3 { long_routes += 1 }
  }

  expect long_routes >= 100
}

test "a bundle that could bounce between parallel contacts still has no route" {
  link = Link { a: 0, b: 4, start: 20, length: 20, volume: 20 }
  expect compare([link; 6], Job { source: 4, destination: 3, created: 19, size: 1 }) == 0
}
