import ./caps { tightened }
import ./helpers { at_second, contact_between, contacts_from }
import ./periods { Run, find_pattern }

fn worst(history: [Contact]) -> Caps {
  var caps = tightened(none, history[0])
  for seen in history { caps = tightened(caps, seen) }
  caps
}

fn next(history: [Contact], passes_ahead: Size) -> List<Contact> {
  pattern = find_pattern(history, Steadiness {}) else panic("a test's history isn't steady")
  next_passes(history, worst(history), pattern, passes_ahead)
}

test "passes go on from the last one, a period apart" {
  history = contacts_from([0, 1000, 2000, 3000])
  expect next(history, 3) == contacts_from([4000, 5000, 6000])
  expect next(history, 0) == []
}

test "after a small change of period, passes go on at the new one" {
  last = 199 * 5700 + 24 * 5790
  starts = List.filled_by(200, n => n * 5700) + List.filled_by(24, n => last - n * 5790)
  expect next(contacts_from(starts), 1) == contacts_from([last + 5790])
}

test "predictions keep up with a period that shrinks by 30 s over a year" {
  logged = 5550
  starts = List.filled_by(logged + 48, n => n * 5700 - 15 * n * n / logged)
  predicted = next(contacts_from(starts[..logged]), 48)
  expect predicted.size == 48
  for n, one in predicted {
    expect (one.start.seconds() - starts[logged + n]).abs() <= 15
  }
}

test "the smallest volume and the shortest duration may come from different passes" {
  history = contacts_from([0, 3000]) + [
    contact_between("ground", "sat", 1000, 1040, 5000),
    contact_between("sat", "ground", 2000, 2300, 70),
  ]

  expect next(history, 1) == [contact_between("ground", "sat", 4000, 4040, 70)]
}

test "a poor pass counts however old it is, and even if it overlaps a better one" {
  start = each(-777_777, 2010)
  history =
    contacts_from([0, 1000, 2000, 3000]) + [contact_between("ground", "sat", start, start + 5, 0)]
  expect next(history, 1) == [contact_between("ground", "sat", 4000, 4005, 0)]
}

test "nothing is predicted during a pass that was logged" {
  history = contacts_from([0, 1000, 2000]) + [contact_between("ground", "sat", 3000, 4001)]
  expect next(history, 2) == contacts_from([5000])
}

test "a prediction may start just as the last logged pass ends" {
  history = contacts_from([0, 1000, 2000]) + [contact_between("ground", "sat", 3000, 4000)]
  expect next(history, 2) == contacts_from([4000, 5000])
}

test "predictions stop at the end of time" {
  last = 576_460_752_303
  history = contacts_from([last - 4500, last - 3500, last - 2500, last - 1500])
  expect next(history, 48) == contacts_from([last - 500])
}

test "a pass that the end of time would cut short isn't predicted, as it would be too fast" {
  last = 576_460_752_303
  history = contacts_from([last - 4050, last - 3050, last - 2050, last - 1050])
  expect next(history, 48) == []
}

test "booked contacts may be in any order, and one may lie inside another" {
  booked = [(5100, 6000), (2010, 2020), (1050, 3001), (1200, 1300), (-500, 0)].map(
    ((start, end)) => contact_between("ground", "sat", start, end)
  )

  passes = contacts_from([0, 1000, 2000, 3000, 4000, 5000, 6000])
  expect clear_of(passes, booked) == contacts_from([0, 4000, 5000, 6000])
}

const day = 86_400

fn next_daily(history: [Contact], days_ahead: Size) -> List<Contact> {
  next_daily_passes(history, worst(history), Inference { days_ahead })
}

// Returns the four latest passes of a series whose next one is due to start at this time.
fn series_due(start: Int, period: Int) -> List<Contact> {
  contacts_from([1, 2, 3, 4].map(n => start - n * period))
}

test "a daily pass starts half the shortest duration, rounded down, before its middle" {
  brief = Contact("ground", "sat", at_second(-9 * day), at_second(-9 * day) + 3us, 7)
  [next] = next_daily(series_due(0, day) + [brief], 1) else panic("there's one series")
  expect next.start == at_second(50) - 1us and next.end == at_second(50) + 2us and next.volume == 7
}

test "two daily passes that overlap are both left out, but not two that touch" {
  apart = each(-100, -99, 0, 99, 100)
  history = series_due(0, day) + series_due(apart, day - 1200)
  expected = if apart.abs() == 100 { contacts_from([0, apart].sorted()) } else { [] }
  expect next_daily(history, 1) == expected
}

test "a daily pass that's left out for one overlap still rules out another" {
  series = Series {
    last_start: at_second(-day),
    last_middle: at_second(50 - day),
    run: Run { passes: 4, period: 24h },
  }

  dues = [0, 90, 180].map(start => Due { series, start: at_second(start) })
  history = contacts_from([-day])
  limits = limits_of(history, worst(history)) else panic("the history isn't empty")
  expect lone_passes([dues[0], dues[2]], limits) == contacts_from([0, 180])
  expect lone_passes(dues, limits) == []
}

test "daily passes stop at the end of time, however many are asked for" {
  (room, count) = each((100, 2), (99, 1), (-1, 1))
  first = 576_460_752_303 - day - room
  expect next_daily(series_due(first, day), 1 << 56) == contacts_from([first, first + day][..count])
}

test "a daily pass that the end of time would cut short still rules out one that it overlaps" {
  last = 576_460_752_303
  (early, count) = each((149, 0), (150, 1))
  history = series_due(last - 50, day) + series_due(last - early, day - 1200)
  expect next_daily(history, 1) == contacts_from([last - early][..count])
}
