// Sends an image from Svalbard to Nairobi. The confirmed schedule gets it there late in the
// morning, and a predicted crosslink would save almost five hours.
import contacts { Bundle, Inference, Network, Route }
import time

const passes: Str = embed "passes.csv"
const confirmed: Str = embed "confirmed.csv"

fn print_route(title: Str, planned: Route?) {
  route = planned else {
    Console.print("{title}: no route")
    return
  }

  Console.print("{title}: arrives at {route.arrival}")
  for hop in route.hops {
    Console.print("  {hop.start} {hop.from} to {hop.to} ({hop.basis.name})")
  }
}

fn main() {
  var network = Network()
  network.observe_csv(passes)
  network.confirm_csv(confirmed)

  Console.print("Steady pairs:")
  for pattern in network.patterns() {
    Console.print("  {pattern.pair.first} and {pattern.pair.second}, every {pattern.period}")
  }

  Console.print("Next passes:")
  for next in network.inferred_contacts(Inference { passes_ahead: 1 }) {
    nodes = "{next.pair.first} and {next.pair.second}"
    Console.print("  {next.start} {nodes}, {next.volume} bytes in {next.duration()}")
  }

  created = time.parse("2027-01-07T06:00:00Z") else panic("that's a valid time")
  image = Bundle { source: "svalbard", destination: "nairobi", created, size: 300_000 }
  print_route("Confirmed contacts only", network.route(image))
  print_route("With inferred contacts", network.route_with_inferred(image))
}
