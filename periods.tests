import ./helpers { at_second, contact_between, contacts_from }

fn period_of(starts: [Int], steadiness: Steadiness = Steadiness {}) -> Duration? {
  find_pattern(contacts_from(starts), steadiness)?.period
}

test "evenly spaced passes have a period, in whatever order they were logged" {
  starts = each([0, 1000, 2000, 3000], [2000, 0, 3000, 1000])
  expected = Pattern {
    pair: Pair("ground", "sat"),
    period: 1000s,
    passes: 4,
    last_start: at_second(3000),
  }

  expect find_pattern(contacts_from(starts), Steadiness {}) == expected
}

test "too few passes have no period" {
  expect period_of([0, 1000, 2000][..each(0..=3)]) is none
  expect period_of([0, 1000, 2000], Steadiness { min_passes: 3 }) == 1000s
}

test "gaps may differ by the tolerance and no more, and the period is their mean" {
  expect period_of([0, 1000, 2020, 3030]) == 1010s
  expect period_of([0, 1000, 2021, 3030]) is none
  expect period_of([0, 1000, 2021, 3030], Steadiness { tolerance_percent: 3 }) == 1010s
  expect period_of([0, 1000, 2000, 3000], Steadiness { tolerance_percent: 0 }) == 1000s
}

test "gaps that creep apart aren't steady, though each is close to the next" {
  expect period_of([0, 1000, 2015, 3045]) is none
}

test "a missed pass breaks the period until enough new passes follow it" {
  expect period_of([0, 1000, 2000, 3000, 5000]) is none
  expect period_of([0, 1000, 2000, 3000, 5000, 6000, 7000]) is none
  expect period_of([0, 1000, 2000, 3000, 5000, 6000, 7000, 8000]) == 1000s
}

test "after a change of orbit, only the new period counts" {
  pattern = find_pattern(contacts_from([0, 1000, 2000, 3000, 4500, 6000, 7500]), Steadiness {})
  expect pattern?.period == 1500s and pattern?.passes == 4
}

// Returns passes whose starts are these many seconds apart.
fn passes_apart(gaps: [Int]) -> List<Contact> {
  contacts_from(List.filled_by(gaps.size + 1, count => gaps[..count].sum()))
}

test "the period follows the latest 24 gaps, and the pattern still counts the whole run" {
  (new_gaps, period) = each((12, 5745s), (23, 5786.25s), (24, 5790s), (25, 5790s))
  history = passes_apart(List.filled(199, 5700) + List.filled(new_gaps, 5790))
  pattern = find_pattern(history, Steadiness { min_passes: each(4, 30) })
  expect pattern?.period == period and pattern?.passes == 200 + new_gaps
}

test "a gap from before the steady run is no part of the period" {
  pattern = find_pattern(passes_apart([11_400, 5700, 5710, 5750]), Steadiness {})
  expect pattern?.period == 5720s and pattern?.passes == 4
}

test "a gap that's too old for the period still counts toward steadiness" {
  history = passes_apart([6000] + List.filled(28, 5700))
  expect find_pattern(history, Steadiness { min_passes: 30 }) is none
  expect find_pattern(history, Steadiness { min_passes: 29 })?.passes == 29
}

test "the mean of 24 gaps is rounded down to a microsecond" {
  history = passes_apart(List.filled(40, 1000) + [1001])
  expect find_pattern(history, Steadiness {})?.period == 1_000_041_666us
}

test "entries that overlap or touch are one pass" {
  expect period_of([0, 0, 1000, 1003, 2000, 2100, 3000]) == 1000s
  expect period_of([0, 0, 1000, 1000, 2000, 2000]) is none

  covered = contacts_from([200, 400, 600, 800]) + [contact_between("ground", "sat", 0, 1000)]
  expect merge_entries(covered, each(0s, 10s))
    == [Pass { start: at_second(0), end: at_second(1000) }]
}

test "a pass ends with the last of its entries" {
  expect merge_entries(contacts_from([201, 100, 0, 250]), 0s) == [
    Pass { start: at_second(0), end: at_second(200) },
    Pass { start: at_second(201), end: at_second(350) },
  ]
}

test "a dropout counts from the end of the pass so far, to the microsecond" {
  (late, count) = each((0us, 1), (1us, 2))
  next = Contact("ground", "sat", at_second(110) + late, at_second(200), 1000)
  expect merge_entries(
    [contact_between("ground", "sat", 0, 100), contact_between("ground", "sat", 5, 6), next],
    10s,
  ).size == count
}

test "the longest dropout that there is joins the first moment to the last" {
  history = contacts_from([-576_460_752_303, 576_460_752_203])
  expect merge_entries(history, Duration.from_ms(1 << 62)).size == 1
}

test "a pass's middle is rounded down, even before 1970" {
  start = at_second(each(-5, 5))
  (length, half) = each((1us, 0us), (2us, 1us), (3us, 1us))
  expect Pass { start, end: start + length }.middle() == start + half
}

test "passes that are thousands of years apart don't overflow" {
  gap = 300_000_000_000
  expect period_of([-450_000_000_000, -gap / 2, gap / 2, 450_000_000_000]) == gap * 1s
}
