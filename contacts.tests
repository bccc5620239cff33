import ./helpers { at_second, contact_between, contacts_from }

const one_row = """
  node_a,node_b,start,end,bytes
  ground,sat,1970-01-01T00:00:10Z,1970-01-01T00:01:00Z,500
  """

test "what's observed is kept apart from what's confirmed" {
  var network = Network()
  network.observe(contact_between("a", "b", 0, 5))
  network.observe_csv(one_row)
  expect network.confirmed_contacts().is_empty()

  network.confirm_csv(one_row)
  network.confirm(contact_between("a", "b", 90, 95))
  row = contact_between("ground", "sat", 10, 60, 500)
  expect network.observed_contacts() == [contact_between("a", "b", 0, 5), row]
  expect network.confirmed_contacts() == [row, contact_between("a", "b", 90, 95)]
}

test "a text with a bad row adds nothing" {
  var network = Network()
  text = "{one_row}\nground,sat,soon,later,1"
  expect network.observe_csv(text) fails ReadError { line: 3, .. }
  expect network.confirm_csv(text) fails ReadError { line: 3, .. }
  expect network.observed_contacts().is_empty() and network.confirmed_contacts().is_empty()
}

fn bundle_to(destination: Node, created: Int) -> Bundle {
  Bundle { source: "ground", destination, created: at_second(created), size: 100 }
}

test "a route uses a confirmed contact, and never one that was only observed" {
  var network = Network()
  network.observe(contact_between("ground", "sat", 0, 100))
  expect network.route(bundle_to("sat", 0)) is none

  network.confirm(contact_between("ground", "sat", 500, 600))
  expect network.route(bundle_to("sat", 0))?.arrival == at_second(510)
  expect network.route(bundle_to("sat", 590))?.arrival == at_second(600)
  expect network.route(bundle_to("sat", 600)) is none
}

test "each pair has its own period, which confirmed contacts don't affect" {
  var network = Network()
  for n in 0..4 {
    network.observe(contact_between("ground", "sat", n * 1000, n * 1000 + 100))
    network.observe(contact_between("sat", "erratic", n * n * 500, n * n * 500 + 100))
    network.observe(contact_between("sat", "relay", n * 700, n * 700 + 100))
    network.confirm(contact_between("sat", "booked", n * 300, n * 300 + 100))
  }

  found = network.patterns().map(pattern => (pattern.pair, pattern.period))
  expect found == [(Pair("ground", "sat"), 1000s), (Pair("relay", "sat"), 700s)]
  expect network.patterns(Steadiness { min_passes: 5 }).is_empty()
}

// Returns a network in which "ground" has seen "sat" every 1000 s, and last at 3000 s.
fn steady_network() -> Network {
  var network = Network()
  for seen in contacts_from([0, 1000, 2000, 3000]) { network.observe(seen) }
  network
}

test "predictions are in time order, and each pair is capped by its own history" {
  var network = steady_network()
  for n in 0..4 {
    network.observe(contact_between("sat", "relay", n * 900, n * 900 + 20, 7))
  }

  network.observe(contact_between("ground", "relay", 0, 1, 1))

  expect network.inferred_contacts(Inference { passes_ahead: 2 }) == [
    contact_between("sat", "relay", 3600, 3620, 7),
    contact_between("ground", "sat", 4000, 4100, 1000),
    contact_between("sat", "relay", 4500, 4520, 7),
    contact_between("ground", "sat", 5000, 5100, 1000),
  ]

  expect network.inferred_contacts().size == 2 * 48
  expect Network().inferred_contacts().is_empty()
}

test "a confirmed contact replaces the prediction that it overlaps, and no other" {
  var network = steady_network()
  network.confirm(contact_between("sat", "ground", 4099, 4200, 5))
  network.confirm(contact_between("sat", "ground", 5100, 6000))
  network.confirm(contact_between("sat", "relay", 5000, 5100))
  expect network.inferred_contacts(Inference { passes_ahead: 3 }) == contacts_from([5000, 6000])
}

test "only the marked call routes over a prediction, and it leaves no trace" {
  var network = steady_network()
  network.confirm(contact_between("sat", "relay", 4050, 4150))
  bundle = bundle_to("relay", 3500)
  route = network.route_with_inferred(bundle) else panic("there's a route")

  hops = route.hops.map(leg => (leg.basis, leg.start))
  expect hops == [(:inferred, at_second(4000)), (:confirmed, at_second(4050))]
  expect route.arrival == at_second(4060)
  expect network.route(bundle) is none
}

test "the marked call takes the sooner of a prediction and a confirmed contact" {
  var network = steady_network()
  network.confirm(contact_between("ground", "sat", 4500, 4600))
  expect network.route(bundle_to("sat", 3500))?.arrival == at_second(4510)
  expect network.route_with_inferred(bundle_to("sat", 3500))?.arrival == at_second(4010)
  expect network.route_with_inferred(bundle_to("sat", 4200))?.arrival == at_second(4510)
}

test "both marked calls use the caller's steadiness" {
  // The log has four passes, whose gaps differ by 1%.
  (steadiness, is_steady) = each(
    (Steadiness { min_passes: 4, tolerance_percent: 1 }, true),
    (Steadiness { min_passes: 5, tolerance_percent: 1 }, false),
    (Steadiness { min_passes: 4, tolerance_percent: 0 }, false),
  )

  var network = Network()
  for seen in contacts_from([0, 1000, 2010, 3015]) { network.observe(seen) }
  options = Inference { steadiness, passes_ahead: 1 }
  arrival = network.route_with_inferred(bundle_to("sat", 3500), options)?.arrival
  if is_steady {
    expect network.inferred_contacts(options) == contacts_from([4020])
      and arrival == at_second(4030)
  } else {
    expect network.inferred_contacts(options).is_empty() and arrival is none
  }
}

test "a looser steadiness predicts a pair that the default doesn't" {
  var network = Network()
  for seen in contacts_from([0, 1000, 2100]) { network.observe(seen) }
  bundle = bundle_to("sat", 2500)
  expect network.inferred_contacts().is_empty() and network.route_with_inferred(bundle) is none

  steadiness = Steadiness { min_passes: 3, tolerance_percent: 10 }
  options = Inference { steadiness, passes_ahead: 1 }
  expect network.inferred_contacts(options) == contacts_from([3150])
  expect network.route_with_inferred(bundle, options)?.arrival == at_second(3160)
}

test "a bundle can take a prediction that's already under way" {
  network = steady_network()
  expect network.route_with_inferred(bundle_to("sat", 4050))?.arrival == at_second(4060)
  expect network.route_with_inferred(bundle_to("sat", 4090))?.arrival == at_second(4100)
  expect network.route_with_inferred(bundle_to("sat", 4091))?.arrival == at_second(5010)
}

test "one poor entry keeps a larger bundle off every prediction" {
  var network = steady_network()
  network.observe(contact_between("ground", "sat", -50_000, -49_900, 99))
  expect network.route_with_inferred(bundle_to("sat", 3500)) is none
}

test "a pair that has long been silent isn't relied on" {
  network = steady_network()
  late = bundle_to("sat", 3500 + 48 * 1000)
  expect network.route_with_inferred(late) is none
  expect network.route_with_inferred(late, Inference { passes_ahead: 49 })?.arrival
    == at_second(52_010)
}

test "an operator can confirm a prediction" {
  var network = steady_network()
  network.confirm(network.inferred_contacts()[0])
  expect network.route(bundle_to("sat", 3500))?.arrival == at_second(4010)
}

test "storing nodes are listed once each, and needn't have any contacts" {
  var network = steady_network()
  expect network.storing_nodes().is_empty()

  for node in ["sat", "buoy", "sat", "Sat"] { network.declare_storing(node) }
  expect network.declare_storing("") fails :unnamed_node
  expect network.storing_nodes() == ["sat", "buoy", "Sat"]
}

test "declaring changes no pattern and no prediction" {
  var network = steady_network()
  network.declare_storing(each("ground", "sat", "buoy"))
  expect network.patterns() == steady_network().patterns()
  expect network.inferred_contacts() == steady_network().inferred_contacts()
}

test "ground stations are listed once each, and needn't have any contacts" {
  var network = steady_network()
  expect network.ground_stations().is_empty()

  for node in ["ground", "dish", "ground", "Ground"] { network.declare_ground_station(node) }
  expect network.declare_ground_station("") fails :unnamed_node
  expect network.ground_stations() == ["ground", "dish", "Ground"]
}

test "neither declaration implies the other, and a node may have both" {
  var network = Network()
  for node in ["ground", "both"] { network.declare_ground_station(node) }
  for node in ["both", "sat"] { network.declare_storing(node) }
  expect network.ground_stations() == ["ground", "both"]
  expect network.storing_nodes() == ["both", "sat"]
}
