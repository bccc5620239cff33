import ./helpers { at_second, contact_between, contacts_from, last_second }
import ./time_limits { first_moment, last_moment }

test "entries that lie inside another are part of its pass" {
  covered = contacts_from([200, 400, 600, 800]) + [contact_between("ground", "sat", 0, 1000)]
  expect merge_entries(covered, each(0s, 10s))
    == [Pass { start: at_second(0), end: at_second(1000) }]
}

test "a pass ends with the last of its entries" {
  expect merge_entries(contacts_from([201, 100, 0, 250]), 0s) == [
    Pass { start: at_second(0), end: at_second(200) },
    Pass { start: at_second(201), end: at_second(350) },
  ]
}

test "a dropout counts from the end of the pass so far, to the microsecond" {
  (late, count) = each((0us, 1), (1us, 2))
  next = Contact("ground", "sat", at_second(110) + late, at_second(200), 1000)
  so_far = [contact_between("ground", "sat", 0, 100), contact_between("ground", "sat", 5, 6)]
  expect merge_entries(so_far + [next], 10s).size == count
}

test "the longest dropout that there is joins the first moment to the last" {
  history = contacts_from([-last_second, last_second - 100])
  expect merge_entries(history, last_moment - first_moment).size == 1
}

test "a pass's middle is rounded down, even before 1970" {
  start = at_second(each(-5, 5))
  (length, half) = each((1us, 0us), (2us, 1us), (3us, 1us))
  expect Pass { start, end: start + length }.middle() == start + half
}
