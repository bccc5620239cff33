// Follows a ground station's passes from one day to the next. A station sees a low satellite for a
// few orbits and then not for hours, so its passes have no single period, but each comes again
// about a day later.

import ./contact { Contact, Pair }
import ./pass {
  Dropout, are_rising, logged_ends, logged_starts, merge_entries, same_entries_same_passes,
}
import ./periods { Pattern, Run, Steadiness, find_run }
import ./time_limits { first_moment }

// A pass's middle comes this long after its forerunner's, give or take the leeway.
const usual_gap = 23h + 45m
const leeway = 1h

// A steady series of passes, about a day apart. Its run is judged on the gaps between middles.
pub data Series { last_start: Moment, last_middle: Moment, run: Run }

pub fn Series.pattern(self, pair: Pair) -> Pattern {
  Pattern { pair, period: @run.period, passes: @run.passes, last_start: @last_start }
}

// The middle of each of the history's passes, from first to last.
spec fn logged_middles(history: [Contact], longest_dropout: Dropout) -> [Moment] {
  starts = logged_starts(history, longest_dropout)
  ends = logged_ends(history, longest_dropout)
  range_list(0, min(starts.size, ends.size)).map(at => starts[at] + (ends[at] - starts[at]) / 2)
}

// How far one middle is from 23 h 45 min before another.
spec fn miss(earlier: Moment, later: Moment) -> Int {
  (later.micros() - earlier.micros() - (23h + 45m).micros()).abs()
}

spec fn is_forerunner(middles: [Moment], earlier: Moment, later: Moment) -> Bool {
  middles.has(earlier) and miss(earlier, later) <= 1h.micros() and every other in middles {
    if other < earlier {
      miss(earlier, later) < miss(other, later)
    } else {
      miss(earlier, later) <= miss(other, later)
    }
  }
}

// A middle and its forerunners as far as they go, from first to last.
spec fn series_to(middles: [Moment], latest: Moment) -> [Moment] {
  decreases latest.micros() - first_moment.micros()
  claim result.size > 0 and result[result.size - 1] == latest
  claim every at, middle in result {
    0 <= (latest - middle).micros() <= (result.size - 1 - at) * (24h + 45m).micros()
  }

  claim are_rising(result)

  forerunner =
    middles.first_where(earlier => is_forerunner(middles, earlier, latest)) else return [latest]
  series_to(middles, forerunner) + [latest]
}

// When the prediction that's this many periods on would start, in microseconds, if it's centred.
pub spec fn Series.start_after(self, periods: Int, duration: Duration) -> Int {
  @last_middle.micros() + periods * @run.period.micros() - duration.micros() / 2
}

// Whether this is one of the history's series, and it's steady and hasn't lapsed. Shortest is how
// long its predictions last.
pub spec fn Series.is_live(
  self,
  history: [Contact],
  shortest: Duration,
  steadiness: Steadiness,
) -> Bool {
  middles = logged_middles(history, steadiness.longest_dropout)
  (any at, middle in middles {
    @last_middle == middle and @last_start == logged_starts(history, steadiness.longest_dropout)[at]
  })
    and (not any later in middles { is_forerunner(middles, @last_middle, later) })
    and @run.describes(series_to(middles, @last_middle), steadiness)
    and every seen in history { @start_after(1, shortest) >= seen.end.micros() }
}

// Returns the steady series that haven't lapsed, earliest latest pass first. The history is one
// pair's entries, in any order, and shortest is how long its predictions last.
pub fn live_series(history: [Contact], shortest: Duration, steadiness: Steadiness) -> List<Series> {
  // A `proved require` here would stop a strict importer's release. See RELEASING.md.
  require shortest > 0s
  claim every series: Series {
    result.has(series) == series.is_live(history, shortest, steadiness)
  }

  claim every j in 0..result.size {
    every i in 0..j { result[i].last_middle < result[j].last_middle }
  }

  claim every series in result { series.run.period > 0s }

  passes = merge_entries(history, steadiness.longest_dropout)
  last_end = passes.last()?.end else return []
  middles = passes.map(pass => pass.middle())

  // These tie what the code has worked out to the terms that is_live uses.
  prove middles == logged_middles(history, steadiness.longest_dropout) and are_rising(middles)
  prove any seen in history { seen.end == last_end }

  forerunners = List.filled_by(middles.size, at => find_forerunner(middles, at))
  continued = are_forerunners(forerunners)

  var live = List<Series>()
  for at, latest in passes {
    invariant every series in live {
      series.is_live(history, shortest, steadiness)
        and series.run.period > 0s
        and at > 0
        and series.last_middle <= middles[at - 1]
    }

    invariant every series: Series {
      if series.is_live(history, shortest, steadiness) and middles[..at].has(series.last_middle) {
        live.has(series)
      }
    }

    prove every series: Series {
      if series.is_live(history, shortest, steadiness) and series.last_middle == middles[at] {
        not continued[at]
          and series.last_start == latest.start
          and last_end - middles[at] + shortest / 2 <= series.run.period <= usual_gap + leeway
      }
    } by {
      period_is_about_a_day(series.run, middles, middles[at], steadiness)
    }

    // A series has lapsed if its period is less than this.
    least_period = last_end - middles[at] + shortest / 2

    // No period is longer than the longest gap, so only the last day's series have to be traced.
    if continued[at] or least_period > usual_gap + leeway { continue }
    traced = trace_series(middles, forerunners, at)
    if find_run(traced, steadiness) is some(run) and run.period >= least_period {
      live.push(Series { last_start: latest.start, last_middle: middles[at], run })
    }
  }

  live
}

// Returns, for each pass, whether it's some pass's forerunner.
fn are_forerunners(forerunners: [Size?]) -> List<Bool> {
  proved require every forerunner in forerunners {
    if forerunner is some(earlier) { earlier < forerunners.size }
  }

  claim result.size == forerunners.size
  claim every at, mark in result {
    mark == any forerunner in forerunners { forerunner == at }
  }

  var marks = List.filled(forerunners.size, false)
  for forerunner in forerunners {
    if forerunner is some(earlier) { marks[earlier] = true }
  }

  marks
}

// Returns the middles of a pass and of its forerunners as far as they go, from first to last.
fn trace_series(middles: [Moment], forerunners: [Size?], latest: Size) -> List<Moment> {
  proved require latest < middles.size and forerunners.size == middles.size
  proved require every later, forerunner in forerunners {
    if forerunner is some(earlier) { earlier < later }
  }

  // This is a condition of the claim, and not required, for importers' sake. See RELEASING.md.
  spec are_right = every later, forerunner in forerunners {
    is_forerunner_at(middles, forerunner, later)
  }

  claim if are_right { result == series_to(middles, middles[latest]) }

  var traced: List<Moment> = [middles[latest]], at = latest
  while forerunners[at] is some(earlier) {
    decreases at
    invariant at < middles.size and traced.last() == middles[at]
    invariant if are_right {
      series_to(middles, middles[latest])
        == series_to(middles, middles[at]) + traced[..traced.size - 1].reversed()
    }

    traced.push(middles[earlier])
    at = earlier
  }

  traced.reversed()
}

// Returns the position of a pass's forerunner. The middles are in order, so it's one of the two on
// either side of the usual gap.
fn find_forerunner(middles: [Moment], later: Size) -> Size? {
  proved require later < middles.size and are_rising(middles)
  claim is_forerunner_at(middles, result, later)

  own = middles[later]
  after = middles[..later].partition_point(middle => own - middle > usual_gap)
  after_miss = usual_gap - (own - middles[after])
  if after > 0 and own - middles[after - 1] - usual_gap <= min(after_miss, leeway) {
    return after - 1
  }

  if after_miss <= leeway { after } else { none }
}

// Whether this is the position of a pass's forerunner, or none if it has none.
spec fn is_forerunner_at(middles: [Moment], position: Size?, later: Int) -> Bool {
  0 <= later < middles.size
    and if position is some(earlier) {
      earlier < later and is_forerunner(middles, middles[earlier], middles[later])
    } else {
      not any earlier in middles { is_forerunner(middles, earlier, middles[later]) }
    }
}

proof fn period_is_about_a_day(
  run: Run,
  middles: [Moment],
  latest: Moment,
  steadiness: Steadiness,
) {
  require run.describes(series_to(middles, latest), steadiness)
  claim 0s < run.period <= usual_gap + leeway
}

// The order of a history doesn't matter, and nor do repeats.
pub proof fn same_entries_same_series(
  one: [Contact],
  other: [Contact],
  shortest: Duration,
  steadiness: Steadiness,
) {
  require every seen in one { other.has(seen) }
  require every seen in other { one.has(seen) }
  claim every series: Series {
    series.is_live(one, shortest, steadiness) == series.is_live(other, shortest, steadiness)
  }

  same_entries_same_passes(one, other, steadiness.longest_dropout)
}
