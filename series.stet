// Follows a ground station's passes from one day to the next. A station sees a low satellite for a
// few orbits and then not for hours, so its passes have no single period, but each comes again
// about a day later.

import ./contact { Contact, Pair }
import ./periods { Pass, Pattern, Run, Steadiness, find_run, merge_entries }

// A pass's middle comes this long after its forerunner's, give or take the leeway.
const usual_gap = 23h + 45m
const leeway = 1h

// A steady series of passes, about a day apart. Its run is judged on the gaps between middles.
pub data Series { latest: Pass, run: Run }

pub fn Series.pattern(self, pair: Pair) -> Pattern {
  Pattern { pair, period: @run.period, passes: @run.passes, last_start: @latest.start }
}

// Returns the steady series that haven't lapsed, earliest latest pass first. The history is one
// pair's contacts, in any order.
pub fn live_series(history: [Contact], steadiness: Steadiness) -> List<Series> {
  shortest = history.map(seen => seen.duration()).min() else return []
  passes = merge_entries(history)
  last_end = passes[passes.size - 1].end
  middles = passes.map(pass => pass.middle())
  forerunners = List.filled_by(middles.size, at => find_forerunner(middles, at))
  continued = are_forerunners(forerunners)

  var live = List<Series>()
  for at, latest in passes {
    // A series has lapsed if its period is less than this.
    least_period = last_end - middles[at] + shortest / 2

    // No period is longer than the longest gap, so only the last day's series have to be traced.
    if continued[at] or least_period > usual_gap + leeway { continue }
    traced = trace_series(middles, forerunners, at)
    if find_run(traced, steadiness) is some(run) and run.period >= least_period {
      live.push(Series { latest, run })
    }
  }

  live
}

// Returns, for each pass, whether it's some pass's forerunner.
fn are_forerunners(forerunners: [Size?]) -> List<Bool> {
  var marks = List.filled(forerunners.size, false)
  for forerunner in forerunners {
    if forerunner is some(earlier) { marks[earlier] = true }
  }

  marks
}

// Returns the middles of a pass and of its forerunners as far as they go, from first to last.
fn trace_series(middles: [Moment], forerunners: [Size?], latest: Size) -> List<Moment> {
  var traced: List<Moment> = [middles[latest]], at = latest
  while forerunners[at] is some(earlier) {
    traced.push(middles[earlier])
    at = earlier
  }

  traced.reversed()
}

// Returns the position of a pass's forerunner. The middles are in order, so it's one of the two on
// either side of the usual gap.
fn find_forerunner(middles: [Moment], later: Size) -> Size? {
  own = middles[later]
  after = middles[..later].partition_point(middle => own - middle > usual_gap)
  after_miss = usual_gap - (own - middles[after])
  if after > 0 and own - middles[after - 1] - usual_gap <= min(after_miss, leeway) {
    return after - 1
  }

  if after_miss <= leeway { after } else { none }
}
