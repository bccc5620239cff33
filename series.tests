import ./helpers { at_second, contact_between, contacts_from }

const day = 86_400

fn periods_of(history: [Contact], shortest: Duration = 100s) -> List<Duration> {
  live_series(history, shortest, Steadiness {}).map(series => series.run.period)
}

test "a forerunner is within an hour of the usual gap, to the microsecond" {
  (gap, expected) = each(
    (22h + 45m - 1us, false),
    (22h + 45m, true),
    (23h + 45m, true),
    (24h + 45m, true),
    (24h + 45m + 1us, false),
  )

  expect (find_forerunner([at_second(0), at_second(0) + gap], 1) == 0) == expected
  expect find_forerunner([at_second(0), at_second(0) + gap], 0) is none
}

test "the nearer pass is the forerunner, and of two as near, the earlier" {
  (shift, expected) = each((-1us, 1), (0us, 1), (1us, 2))
  middles = [
    at_second(-700),
    at_second(-600),
    at_second(600),
    at_second(700),
    at_second(0) + 23h + 45m + shift,
  ]
  expect find_forerunner(middles, 4) == expected
}

test "passes at the first moment aren't taken for each other's forerunners" {
  middles = [first_moment, first_moment + 1m, first_moment + 23h]
  expect List.filled_by(3, later => find_forerunner(middles, later)) == [none, none, 0]
}

test "a series is judged on its middles, however its starts wander" {
  halves = [50, 3050, 50, 3050]
  history = List.filled_by(
    4,
    n => contact_between("ground", "sat", n * day - halves[n], n * day + halves[n]),
  )
  expect periods_of(history) == [24h]
}

test "two series may share earlier passes" {
  history = contacts_from([0, day, 2 * day, 3 * day - 300, 3 * day + 300])
  expect periods_of(history) == [24h - 100s, 24h + 100s]
}

test "a series' period follows its latest 24 gaps, and its run counts every pass" {
  starts = List.filled_by(40, n => n * day + max(n - 27, 0) * 60)
  found = live_series(contacts_from(starts), 100s, Steadiness {})
  expect found.map(series => series.run) == [Run { passes: 40, period: 24h + 30s }]
}

test "one unlogged pass restarts a series" {
  expect periods_of(contacts_from([0, 1, 2, 3, 5, 6, 7].map(n => n * day))) == []
  expect periods_of(contacts_from([0, 1, 2, 3, 5, 6, 7, 8].map(n => n * day))) == [24h]
}

test "a series lapses once a logged pass ends after its first prediction would start" {
  gap = each(day, day + 2700)
  (overrun, lapses) = each((0us, false), (1us, true))
  long = Contact("ground", "sat", at_second(4 * gap - 30_000), at_second(4 * gap) + overrun, 1000)
  expect periods_of(contacts_from([0, gap, 2 * gap, 3 * gap]) + [long]).is_empty() == lapses
}

test "shorter predictions start later, so their series lapses later" {
  (shortest, lapses) = each((80s, false), (80s + 2us, true))
  long = contact_between("ground", "sat", 4 * day - 30_000, 4 * day + 10)
  expect periods_of(contacts_from([0, day, 2 * day, 3 * day]) + [long], shortest).is_empty()
    == lapses
}

test "an empty history has no series" { expect periods_of([]) == [] }
