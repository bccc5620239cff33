import ./helpers { contact_between }

type Name = a | b | c

test "a pair's contacts are those that a search of the whole list finds" (
  entries: List<(Name, Name, u8)>,
) {
  var table = ContactTable.new(), added = List<Contact>(), pairs = List<Pair>()
  for (one, other, start) in entries {
    if one == other { continue }
    contact = contact_between(one.name, other.name, start, Int(start) + 1)
    table.add(contact)
    added.push(contact)
    pairs.push_unique(contact.pair)
  }

  expect table.all() == added and table.all_pairs() == pairs
  for pair in pairs {
    expect table.of_pair(pair) == added.filter(contact => contact.pair == pair)
  }

  expect table.of_pair(Pair("a", "unknown")).is_empty()
}
