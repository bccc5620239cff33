import ./helpers { at_second, contact_between }

fn route_over(contacts: [Contact], created: Int, storing: [Node]) -> Route? {
  candidates = contacts.map(contact => Candidate { contact, basis: :confirmed })
  bundle = Bundle { source: "a", destination: "z", created: at_second(created), size: 100 }
  earliest_route(candidates, Set.of(storing), bundle)
}

// Describes the route from a to z, with each hop's start and end in seconds.
fn described(contacts: [Contact], created: Int = 0, storing: [Node] = []) -> Text {
  route = route_over(contacts, created, storing) else return "none"
  route.hops.map(hop => "{hop.from}>{hop.to} {hop.start.seconds()}-{hop.end.seconds()}").join(", ")
}

test "a bundle waits at its source for as long as it takes" {
  expect described([contact_between("z", "a", 9000, 9100)]) == "a>z 9000-9010"
}

test "no hop starts before the bundle is created" {
  expect described([contact_between("a", "z", 0, 100)], created: 40) == "a>z 40-50"
  expect described([contact_between("a", "z", 0, 100)], created: 95) == "none"
}

test "a relay sends once it has the whole bundle" {
  expect described([contact_between("a", "b", 0, 100), contact_between("b", "z", 0, 100)])
    == "a>b 0-10, b>z 10-20"
}

test "each hop starts before the previous contact ends" {
  first = contact_between("a", "b", 0, 100)
  expect described([first, contact_between("b", "z", 99, 199)]) == "a>b 0-10, b>z 99-109"
  expect described([first, contact_between("b", "z", each(100, 150), 250)]) == "none"
}

test "a bundle that arrives just as its contact ends can't go on, but a later one can" {
  contacts: List<Contact> = [
    contact_between("a", "b", 0, 10, 100),
    contact_between("b", "z", 0, 100),
  ]
  expect described(contacts) == "none"
  expect described(contacts + [contact_between("a", "b", 20, 120)]) == "a>b 20-30, b>z 30-40"
}

test "the route that arrives soonest wins, however many hops it has" {
  contacts = [
    contact_between("a", "z", 50, 150),
    contact_between("a", "b", 0, 100),
    contact_between("b", "z", 0, 100),
  ]
  expect described(contacts) == "a>b 0-10, b>z 10-20"
}

test "a contact that's too small is passed over" {
  expect described([contact_between("a", "z", 0, 100, 99), contact_between("a", "z", 200, 300)])
    == "a>z 200-210"
}

test "a route may return to a relay to catch a later contact" {
  contacts = [
    contact_between("a", "b", 0, 100),
    contact_between("b", "c", 50, 550, 5000),
    contact_between("b", "z", 500, 600),
  ]
  expect described(contacts) == "a>b 0-10, b>c 50-60, c>b 60-70, b>z 500-510"
}

test "a storing relay may send as its contact ends, or long after" {
  start = each(100, 1_000_000_000)
  contacts = [contact_between("a", "b", 0, 100), contact_between("b", "z", start, start + 100)]
  expect described(contacts, storing: ["b"]) == "a>b 0-10, b>z {start}-{start + 10}"
}

test "a storing relay still needs the whole bundle before it sends" {
  first = contact_between("a", "b", 0, 10, 100)
  expect described([first, contact_between("b", "z", 0, 100)], storing: ["b"])
    == "a>b 0-10, b>z 10-20"
  expect described([first, contact_between("b", "z", -81, 19)], storing: ["b"]) == "none"
}

test "a route may return to a relay that doesn't store, from one that does" {
  contacts = [
    contact_between("a", "b", 0, 100),
    contact_between("b", "c", 50, 150),
    contact_between("b", "c", 450, 550),
    contact_between("b", "z", 500, 600),
  ]

  expect described(contacts) == "none"
  expect described(contacts, storing: ["c"]) == "a>b 0-10, b>c 50-60, c>b 450-460, b>z 500-510"
  expect described(contacts, storing: ["b", "c"]) == "a>b 0-10, b>z 500-510"
}

test "there's no route to or from an unknown node" {
  expect described([]) == "none"
  expect described([contact_between(each("a", "z"), "b", 0, 100)]) == "none"
}

test "a bundle that's created at its destination needs no hops" {
  bundle = Bundle { source: "a", destination: "a", created: at_second(7), size: 1 }
  expect earliest_route([], Set(), bundle) == Route { hops: [], arrival: at_second(7) }
}
