import ./helpers { at, pass }

test "a contact is the same whichever node is named first" {
  expect pass("sat", "ground", 0, 10) == pass("ground", "sat", 0, 10)
  expect pass("sat", "ground", 5, 15).duration() == 10s
}

test "a pass that moved nothing is still a contact" {
  expect pass("ground", "sat", 0, 10, 0).volume == 0
}

test "an impossible contact is refused" {
  expect Contact("", "sat", at(0), at(10), 1) fails :unnamed_node
  expect Contact("sat", "sat", at(0), at(10), 1) fails :same_node
  expect Contact("ground", "sat", at(10), at(each(9, 10)), 1) fails :no_duration
  expect Contact("ground", "sat", at(0), at(10), -1) fails :negative_volume
}
