import ./helpers { at_second, contact_between, contacts_from }

fn period_of(starts: [Int], steadiness: Steadiness = Steadiness {}) -> Duration? {
  find_pattern(contacts_from(starts), steadiness)?.period
}

test "evenly spaced passes have a period, in whatever order they were logged" {
  starts = each([0, 1000, 2000, 3000], [2000, 0, 3000, 1000])
  expected = Pattern {
    pair: Pair("ground", "sat"),
    period: 1000s,
    passes: 4,
    last_start: at_second(3000),
  }

  expect find_pattern(contacts_from(starts), Steadiness {}) == expected
}

test "too few passes have no period" {
  expect period_of([0, 1000, 2000][..each(0..=3)]) is none
  expect period_of([0, 1000, 2000], Steadiness { min_passes: 3 }) == 1000s
}

test "gaps may differ by the tolerance and no more, and the period is their mean" {
  expect period_of([0, 1000, 2020, 3030]) == 1010s
  expect period_of([0, 1000, 2021, 3030]) is none
  expect period_of([0, 1000, 2021, 3030], Steadiness { tolerance_percent: 3 }) == 1010s
  expect period_of([0, 1000, 2000, 3000], Steadiness { tolerance_percent: 0 }) == 1000s
}

test "gaps that creep apart aren't steady, though each is close to the next" {
  expect period_of([0, 1000, 2015, 3045]) is none
}

test "a missed pass breaks the period until enough new passes follow it" {
  expect period_of([0, 1000, 2000, 3000, 5000]) is none
  expect period_of([0, 1000, 2000, 3000, 5000, 6000, 7000]) is none
  expect period_of([0, 1000, 2000, 3000, 5000, 6000, 7000, 8000]) == 1000s
}

test "after a change of orbit, only the new period counts" {
  pattern = find_pattern(contacts_from([0, 1000, 2000, 3000, 4500, 6000, 7500]), Steadiness {})
  expect pattern?.period == 1500s and pattern?.passes == 4
}

// Returns passes whose starts are these many seconds apart.
fn passes_apart(gaps: [Int]) -> List<Contact> {
  contacts_from(List.filled_by(gaps.size + 1, count => gaps[..count].sum()))
}

test "the period follows the latest 24 gaps, and the pattern still counts the whole run" {
  (new_gaps, period) = each((12, 5745s), (23, 5786.25s), (24, 5790s), (25, 5790s))
  history = passes_apart(List.filled(199, 5700) + List.filled(new_gaps, 5790))
  pattern = find_pattern(history, Steadiness { min_passes: each(4, 30) })
  expect pattern?.period == period and pattern?.passes == 200 + new_gaps
}

test "a gap from before the steady run is no part of the period" {
  pattern = find_pattern(passes_apart([11_400, 5700, 5710, 5750]), Steadiness {})
  expect pattern?.period == 5720s and pattern?.passes == 4
}

test "a gap that's too old for the period still counts toward steadiness" {
  history = passes_apart([6000] + List.filled(28, 5700))
  expect find_pattern(history, Steadiness { min_passes: 30 }) is none
  expect find_pattern(history, Steadiness { min_passes: 29 })?.passes == 29
}

test "the mean of 24 gaps is rounded down to a microsecond" {
  history = passes_apart(List.filled(40, 1000) + [1001])
  expect find_pattern(history, Steadiness {})?.period == 1_000_041_666us
}

test "entries that overlap or touch are one pass" {
  expect period_of([0, 0, 1000, 1003, 2000, 2100, 3000]) == 1000s
  expect period_of([0, 0, 1000, 1000, 2000, 2000]) is none
}

test "passes that are thousands of years apart don't overflow" {
  gap = 300_000_000_000
  expect period_of([-450_000_000_000, -gap / 2, gap / 2, 450_000_000_000]) == gap * 1s
}
