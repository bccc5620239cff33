import ./helpers { at, pass, passes_at }

fn period_of(starts: [Int], steadiness: Steadiness = Steadiness {}) -> Duration? {
  find_pattern(passes_at(starts), steadiness)?.period
}

test "evenly spaced passes have a period, in whatever order they were logged" {
  starts = each([0, 1000, 2000, 3000], [2000, 0, 3000, 1000])
  expected = Pattern { pair: Pair("ground", "sat"), period: 1000s, passes: 4, last_start: at(3000) }
  expect find_pattern(passes_at(starts), Steadiness {}) == expected
}

test "too few passes have no period" {
  expect period_of([0, 1000, 2000][..each(0..=3)]) is none
  expect period_of([0, 1000, 2000], Steadiness { min_passes: 3 }) == 1000s
}

test "gaps may differ by the tolerance and no more, and the period is their mean" {
  expect period_of([0, 1000, 2020, 3030]) == 1010s
  expect period_of([0, 1000, 2021, 3030]) is none
  expect period_of([0, 1000, 2021, 3030], Steadiness { tolerance_percent: 3 }) == 1010s
  expect period_of([0, 1000, 2000, 3000], Steadiness { tolerance_percent: 0 }) == 1000s
}

test "gaps that creep apart aren't steady, though each is close to the next" {
  expect period_of([0, 1000, 2015, 3045]) is none
}

test "a missed pass breaks the period until enough new passes follow it" {
  expect period_of([0, 1000, 2000, 3000, 5000]) is none
  expect period_of([0, 1000, 2000, 3000, 5000, 6000, 7000]) is none
  expect period_of([0, 1000, 2000, 3000, 5000, 6000, 7000, 8000]) == 1000s
}

test "after a change of orbit, only the new period counts" {
  pattern = find_pattern(passes_at([0, 1000, 2000, 3000, 4500, 6000, 7500]), Steadiness {})
  expect pattern?.period == 1500s and pattern?.passes == 4
}

test "entries that overlap or touch are one pass" {
  expect period_of([0, 0, 1000, 1003, 2000, 2100, 3000]) == 1000s
  expect period_of([0, 0, 1000, 1000, 2000, 2000]) is none

  covered = passes_at([200, 400, 600, 800]) + [pass("ground", "sat", 0, 1000)]
  expect pass_starts(covered) == [at(0)]
}

test "passes that are thousands of years apart don't overflow" {
  gap = 300_000_000_000
  expect period_of([-450_000_000_000, -gap / 2, gap / 2, 450_000_000_000]) == gap * 1s
}
