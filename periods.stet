// Finds the steady run that some passes end with, and its period. A pair is judged on the starts of
// its passes, and a daily series on their middles.

import ./caps { worst_of }
import ./contact { Contact, Pair }
import ./pass { Dropout, are_rising, logged_starts, merge_entries, starts_a_pass }

// It takes two gaps, and so three passes, to show that a gap repeats.
pub type PassCount = Int where it >= 3
pub type Percent = Int where 0 <= it <= 100

// A pair is steady if its latest min_passes passes have nearly equal gaps between their starts:
// the longest gap may be longer than the shortest by at most tolerance_percent. An entry that
// starts no more than longest_dropout after its pair's pass so far has ended is part of that pass.
pub data Steadiness {
  min_passes: PassCount = 4,
  tolerance_percent: Percent = 2,
  longest_dropout: Dropout = 10s,
}

// Low orbits decay, and a mean over more gaps than this would lag behind.
const recent_gaps = 24

// Passes is the length of the pair's latest steady run. The period is the mean of that run's latest
// 24 gaps, or of all its gaps if it has fewer.
pub data Pattern { pair: Pair, period: Duration, passes: Int, last_start: Moment }

// The length and the period of a steady run.
pub data Run { passes: Int, period: Duration }

// Whether there are at least `count` starts, and no gap between the last `count` of them is longer
// than another by more than the tolerance.
spec fn ends_evenly(starts: [Moment], count: Int, tolerance_percent: Int) -> Bool {
  first = starts.size - count
  first >= 0 and every i in first + 1..starts.size {
    every j in first + 1..starts.size {
      (starts[i] - starts[i - 1]).micros() * 100
        <= (starts[j] - starts[j - 1]).micros() * (100 + tolerance_percent)
    }
  }
}

pub spec fn is_steady(starts: [Moment], steadiness: Steadiness) -> Bool {
  ends_evenly(starts, steadiness.min_passes, steadiness.tolerance_percent)
}

// Whether this is the longest even run that the times end with, and it's long enough.
pub spec fn Run.describes(self, times: [Moment], steadiness: Steadiness) -> Bool {
  gaps = min(@passes - 1, 24)
  steadiness.min_passes <= @passes <= times.size
    and ends_evenly(times, @passes, steadiness.tolerance_percent)
    and not ends_evenly(times, @passes + 1, steadiness.tolerance_percent)
    and @period == (times[times.size - 1] - times[times.size - 1 - gaps]) / gaps
}

// Whether this is the pattern of the steady run that the starts end with.
pub spec fn Pattern.describes(self, starts: [Moment], steadiness: Steadiness) -> Bool {
  Run { passes: @passes, period: @period }.describes(starts, steadiness)
    and @last_start == starts[starts.size - 1]
}

// The history is one pair's entries, in any order. Only the run that reaches the latest pass
// counts, since a period that has been broken says nothing about what comes next.
pub fn find_pattern(history: [Contact], steadiness: Steadiness) -> Pattern? {
  spec logged = logged_starts(history, steadiness.longest_dropout)

  claim (result is not none) == is_steady(logged, steadiness)
  claim if result is some(pattern) {
    pattern.pair == history[0].pair and pattern.describes(logged, steadiness)
  }

  claim every other: Pattern {
    if other.describes(logged, steadiness) {
      result is some(pattern)
        and pattern.period == other.period
        and pattern.passes == other.passes
        and pattern.last_start == other.last_start
    }
  }

  // A prediction that's as short as the shortest entry is over before the next is due.
  claim if result is some(pattern) {
    any seen in history { seen.end - seen.start < pattern.period }
  }

  pair = (try history.first()).pair
  starts = merge_entries(history, steadiness.longest_dropout).map(pass => pass.start)
  Run { passes, period } = try find_run(starts, steadiness)
  proof mean_gap_is_longer_than_an_entry(
    history,
    steadiness.longest_dropout,
    starts.size - 1 - min(passes - 1, recent_gaps),
    starts.size - 1,
  )
  Pattern { pair, period, passes, last_start: starts[starts.size - 1] }
}

// Returns the steady run that the times end with, or none if it's too short.
pub fn find_run(times: [Moment], steadiness: Steadiness) -> Run? {
  proved require are_rising(times)
  claim (result is not none) == is_steady(times, steadiness)
  claim if result is some(run) { run.describes(times, steadiness) }

  // A steady run is the longest even one, so no other fits the same times.
  claim every other: Run {
    if other.describes(times, steadiness) { result == other }
  }

  run = latest_steady_run(times, steadiness.tolerance_percent)
  if run.size < steadiness.min_passes { return none }

  gaps = min(run.size - 1, recent_gaps)
  Run { passes: run.size, period: (run[run.size - 1] - run[run.size - 1 - gaps]) / gaps }
}

fn latest_steady_run(starts: [Moment], tolerance_percent: Percent) -> [Moment] {
  proved require are_rising(starts)
  claim result.size <= starts.size and result == starts[starts.size - result.size..]
  claim ends_evenly(starts, result.size, tolerance_percent)
  claim not ends_evenly(starts, result.size + 1, tolerance_percent)

  if starts.size < 2 { return starts }

  latest_gap = starts[starts.size - 1] - starts[starts.size - 2]
  var shortest = latest_gap, longest = latest_gap
  for at in reverse 1..starts.size {
    invariant every i in at..starts.size { shortest <= starts[i] - starts[i - 1] <= longest }
    invariant any i in min(at, starts.size - 1)..starts.size {
      shortest == starts[i] - starts[i - 1]
    }

    invariant any i in min(at, starts.size - 1)..starts.size {
      longest == starts[i] - starts[i - 1]
    }

    invariant longest.micros() * 100 <= shortest.micros() * (100 + tolerance_percent)

    gap = starts[at] - starts[at - 1]
    shortest = min(shortest, gap)
    longest = max(longest, gap)
    if not are_close(shortest, longest, tolerance_percent) { return starts[at..] }
  }

  starts
}

fn are_close(shortest: Duration, longest: Duration, tolerance_percent: Percent) -> Bool {
  i128(longest.micros()) * 100 <= i128(shortest.micros()) * (100 + tolerance_percent)
}

proof fn mean_gap_is_longer_than_an_entry(
  history: [Contact],
  longest_dropout: Dropout,
  first: Int,
  last: Int,
) {
  spec starts = logged_starts(history, longest_dropout)

  require 0 <= first < last < starts.size

  claim any seen in history {
    seen.end - seen.start < (starts[last] - starts[first]) / (last - first)
  }

  // Calling `min_by` here would stop an importer's release. See RELEASING.md.
  if worst_of(history) is some(worst) {
    spec least = worst.duration.micros() + 1
    prove every i in 1..starts.size { (starts[i] - starts[i - 1]).micros() >= least } by {
      prove starts_a_pass(history, longest_dropout, starts[i - 1])
        and starts_a_pass(history, longest_dropout, starts[i])
    }

    prove every i in first..last + 1 { (starts[i] - starts[first]).micros() >= (i - first) * least }
  }
}
