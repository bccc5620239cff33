// Finds the period of a pair whose passes repeat.

import ./contact { Contact, Pair }

// It takes two gaps, and so three passes, to show that a gap repeats.
pub type PassCount = Int where it >= 3
pub type Percent = Int where 0 <= it <= 100

// A pair is steady if its latest min_passes passes have nearly equal gaps between their starts:
// the longest gap may be longer than the shortest by at most tolerance_percent.
pub data Steadiness { min_passes: PassCount = 4, tolerance_percent: Percent = 2 }

// The period is the mean gap over the pair's latest steady run, and passes is that run's length.
pub data Pattern { pair: Pair, period: Duration, passes: Int, last_start: Moment }

// The history is one pair's contacts, in any order. Only the run that reaches the latest pass
// counts, since a period that has been broken says nothing about what comes next.
pub fn find_pattern(history: [Contact], steadiness: Steadiness) -> Pattern? {
  pair = (try history.first()).pair
  starts = pass_starts(history)
  run = latest_steady_run(starts, steadiness.tolerance_percent)
  if run.size < steadiness.min_passes { return none }

  last_start = run[run.size - 1]
  period = (last_start - run[0]) / (run.size - 1)
  Pattern { pair, period, passes: run.size, last_start }
}

// Returns when each pass started, in order. Entries that overlap or touch are one pass, as when
// both nodes log it.
fn pass_starts(history: [Contact]) -> List<Moment> {
  var starts = List<Moment>(), busy_until: Moment? = none
  for (start, end) in history.map(seen => (seen.start, seen.end)).sorted() {
    if busy_until is some(until) and start <= until {
      busy_until = max(until, end)
    } else {
      starts.push(start)
      busy_until = end
    }
  }

  starts
}

fn latest_steady_run(starts: [Moment], tolerance_percent: Percent) -> [Moment] {
  if starts.size < 2 { return starts }

  latest_gap = starts[starts.size - 1] - starts[starts.size - 2]
  var shortest = latest_gap, longest = latest_gap
  for at in reverse 1..starts.size {
    gap = starts[at] - starts[at - 1]
    shortest = min(shortest, gap)
    longest = max(longest, gap)
    if not are_close(shortest, longest, tolerance_percent) { return starts[at..] }
  }

  starts
}

fn are_close(shortest: Duration, longest: Duration, tolerance_percent: Percent) -> Bool {
  i128(longest.micros()) * 100 <= i128(shortest.micros()) * (100 + tolerance_percent)
}
