import ./helpers { at_second, contact_between, last_second }

// The contact moves 10 bytes a second, from 100 s to 200 s.
fn times(from: Str, ready: Int, size: BundleSize) -> (Moment, Moment)? {
  hop = try earliest_hop(
    contact_between("a", "b", 100, 200, 1000),
    :confirmed,
    from,
    at_second(ready),
    size,
  )
  (hop.start, hop.end)
}

test "a hop waits for both the contact and the bundle, in either direction" {
  from = each("a", "b")
  expect times(from, 0, 50) == (at_second(100), at_second(105))
  expect times(from, 150, 50) == (at_second(150), at_second(155))
  expect times("c", 0, 50) is none
}

test "a bundle has to fit in what's left of the contact" {
  expect times("a", 0, 1000) == (at_second(100), at_second(200))
  expect times("a", 0, 1001) is none
  expect times("a", 195, 50) == (at_second(195), at_second(200))
  expect times("a", 195, 51) is none
  expect times("a", each(200, 300), 1) is none
}

test "a contact with no volume carries nothing" {
  expect earliest_hop(contact_between("a", "b", 0, 10, 0), :confirmed, "a", at_second(0), 1) is none
}

test "transfer times are rounded up, and the largest numbers don't overflow" {
  most = Int.max_value()
  expect transfer_time(contact_between("a", "b", 0, 1, 3), 1) == 333_334us
  expect transfer_time(contact_between("a", "b", 0, 1, most), 1) == 1us

  ages = contact_between("a", "b", -last_second, last_second, most)
  expect transfer_time(ages, most) == ages.duration()
}
