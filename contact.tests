import ./helpers { at_second, contact_between }

test "a contact is the same whichever node is named first" {
  expect contact_between("sat", "ground", 0, 10) == contact_between("ground", "sat", 0, 10)
  expect contact_between("sat", "ground", 5, 15).duration() == 10s
}

test "an entry that moved nothing is still a contact" {
  expect contact_between("ground", "sat", 0, 10, 0).volume == 0
}

test "an impossible contact is refused" {
  expect Contact("", "sat", at_second(0), at_second(10), 1) fails :unnamed_node
  expect Contact("sat", "sat", at_second(0), at_second(10), 1) fails :same_node
  expect Contact("ground", "sat", at_second(10), at_second(each(9, 10)), 1) fails :no_duration
  expect Contact("ground", "sat", at_second(0), at_second(10), -1) fails :negative_volume
}
