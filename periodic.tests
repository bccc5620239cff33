import ./helpers { caps_over, contact_between, contacts_from, last_second }
import ./periods { Steadiness, find_pattern }

fn next(history: [Contact], passes_ahead: Size) -> List<Contact> {
  pattern = find_pattern(history, Steadiness {}) else panic("a test's history isn't steady")
  periodic_predictions(history, caps_over(history), pattern, passes_ahead)
}

test "predictions go on from the last pass, a period apart" {
  history = contacts_from([0, 1000, 2000, 3000])
  expect next(history, 3) == contacts_from([4000, 5000, 6000])
  expect next(history, 0) == []
}

test "after a small change of period, predictions go on at the new one" {
  last = 199 * 5700 + 24 * 5790
  starts = List.filled_by(200, n => n * 5700) + List.filled_by(24, n => last - n * 5790)
  expect next(contacts_from(starts), 1) == contacts_from([last + 5790])
}

test "predictions keep up with a period that shrinks by 30 s over a year" {
  logged = 5550
  starts = List.filled_by(logged + 48, n => n * 5700 - 15 * n * n / logged)
  predicted = next(contacts_from(starts[..logged]), 48)
  expect predicted.size == 48
  for n, one in predicted {
    expect (one.start.seconds() - starts[logged + n]).abs() <= 15
  }
}

test "the smallest volume and the shortest duration may come from different entries" {
  history = contacts_from([0, 3000]) + [
    contact_between("ground", "sat", 1000, 1040, 5000),
    contact_between("sat", "ground", 2000, 2300, 70),
  ]

  expect next(history, 1) == [contact_between("ground", "sat", 4000, 4040, 70)]
}

test "a poor entry counts however old it is, and even if it overlaps a better one" {
  start = each(-777_777, 2010)
  history =
    contacts_from([0, 1000, 2000, 3000]) + [contact_between("ground", "sat", start, start + 5, 0)]
  expect next(history, 1) == [contact_between("ground", "sat", 4000, 4005, 0)]
}

test "nothing is predicted during a pass that was logged" {
  history = contacts_from([0, 1000, 2000]) + [contact_between("ground", "sat", 3000, 4001)]
  expect next(history, 2) == contacts_from([5000])
}

test "a prediction may start just as the last logged pass ends" {
  history = contacts_from([0, 1000, 2000]) + [contact_between("ground", "sat", 3000, 4000)]
  expect next(history, 2) == contacts_from([4000, 5000])
}

test "predictions stop at the end of time" {
  history = contacts_from([4500, 3500, 2500, 1500].map(early => last_second - early))
  expect next(history, 48) == contacts_from([last_second - 500])
}

test "a prediction that the end of time would cut short is dropped, as it would be too fast" {
  history = contacts_from([4050, 3050, 2050, 1050].map(early => last_second - early))
  expect next(history, 48) == []
}
