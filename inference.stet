// Predicts a steady pair's next passes.

import ./caps { Caps }
import ./contact { Contact, Pair, Volume, are_apart, are_in_start_order }
import ./periods { Pattern, Steadiness }
import ./series { Series, live_series, same_entries_same_series }

// A pair is predicted for passes_ahead periods after its last logged pass, and no further. Errors
// add up with each period, and a pair that has fallen silent shouldn't be relied on forever. If a
// pair has exactly one ground station, each of its series is predicted for days_ahead periods
// instead.
pub data Inference {
  steadiness: Steadiness = Steadiness {},
  passes_ahead: Size = 48,
  days_ahead: Size = 3,
}

// What a pair's caps and history allow a prediction: its volume, its duration and its earliest
// start.
data Limits { pair: Pair, volume: Volume, duration: Duration, last_end: Moment } where duration > 0s

// A start that a series predicts. Two series may predict the same one.
data Due { series: Series, start: Moment }

// Whether a prediction comes after every logged pass of its pair, of which there's at least one,
// and promises no more bytes and no more time than any of them.
pub spec fn is_within_history(predicted: Contact, log: [Contact]) -> Bool {
  (any seen in log { seen.pair == predicted.pair }) and every seen in log {
    if seen.pair == predicted.pair {
      predicted.volume <= seen.volume
        and predicted.end - predicted.start <= seen.end - seen.start
        and predicted.start >= seen.end
    }
  }
}

// Whether a prediction promises no more bytes and no more time than any of these entries that's of
// its pair.
pub spec fn is_no_better_than(predicted: Contact, entries: [Contact]) -> Bool {
  every seen in entries {
    if seen.pair == predicted.pair {
      predicted.volume <= seen.volume and predicted.end - predicted.start <= seen.end - seen.start
    }
  }
}

// Whether a prediction has just its pair's caps, and comes after all of its history.
pub spec fn is_worst_case(predicted: Contact, history: [Contact], caps: Caps) -> Bool {
  is_within_history(predicted, history)
    and predicted.volume == caps.volume
    and predicted.end - predicted.start == caps.duration
}

// Whether a time is from 1 to passes_ahead whole periods after the start of the last logged pass.
pub spec fn is_on_schedule(start: Moment, pattern: Pattern, passes_ahead: Int) -> Bool {
  any periods in 1..passes_ahead + 1 {
    start.micros() == pattern.last_start.micros() + periods * pattern.period.micros()
  }
}

// Whether a start is that of a pass centred from 1 to days_ahead periods after its series' latest
// middle.
spec fn Due.is_centred(self, duration: Duration, days_ahead: Int) -> Bool {
  any periods in 1..days_ahead + 1 { @start.micros() == @series.start_after(periods, duration) }
}

// Whether a steady series that hasn't lapsed predicts this start.
spec fn Due.is_predicted(self, history: [Contact], caps: Caps, options: Inference) -> Bool {
  @series.is_live(history, caps.duration, options.steadiness)
    and @is_centred(caps.duration, options.days_ahead)
}

spec fn Due.is_clear_of(self, other: Due, duration: Duration) -> Bool {
  other == self or @start - other.start >= duration or other.start - @start >= duration
}

// Whether one of the history's series predicts a pass at this time, and no other prediction would
// overlap it.
pub spec fn is_on_daily_schedule(
  start: Moment,
  history: [Contact],
  caps: Caps,
  options: Inference,
) -> Bool {
  any due: Due {
    due.start == start and due.is_predicted(history, caps, options) and every other: Due {
      if other.is_predicted(history, caps, options) { due.is_clear_of(other, caps.duration) }
    }
  }
}

// The order of a history doesn't matter, and nor do repeats.
pub proof fn same_entries_same_schedule(
  one: [Contact],
  other: [Contact],
  caps: Caps,
  options: Inference,
) {
  require every seen in one { other.has(seen) }
  require every seen in other { one.has(seen) }
  claim every start: Moment {
    is_on_daily_schedule(start, one, caps, options)
      == is_on_daily_schedule(start, other, caps, options)
  }

  same_entries_same_series(one, other, caps.duration, options.steadiness)
  prove every due: Due {
    due.is_predicted(one, caps, options) == due.is_predicted(other, caps, options)
  }
}

fn limits_of(history: [Contact], caps: Caps) -> Limits? {
  proved require caps.are_within(history)
  proved require every seen in history { seen.pair == history[0].pair }
  claim (result is none) == history.is_empty()
  claim if result is some(limits) {
    limits.duration == caps.duration and any seen in history { seen.end == limits.last_end }
  }

  claim if result is some(limits) {
    every predicted: Contact {
      is_worst_case(predicted, history, caps)
        == (limits.fits(predicted) and predicted.start >= limits.last_end)
    }
  }

  last = try history.max_by(seen => seen.end)
  Limits { pair: last.pair, volume: caps.volume, duration: caps.duration, last_end: last.end }
}

// The history is all that's in the log for the pattern's pair, and not just its steady run.
pub fn next_passes(
  history: [Contact],
  caps: Caps,
  pattern: Pattern,
  passes_ahead: Size,
) -> List<Contact> {
  proved require caps.are_within(history)
  proved require pattern.period > 0s and every seen in history { seen.pair == pattern.pair }
  claim every predicted in result { is_within_history(predicted, history) }
  claim every predicted: Contact {
    result.has(predicted)
      == (is_on_schedule(predicted.start, pattern, passes_ahead)
        and is_worst_case(predicted, history, caps))
  }

  claim every j in 0..result.size {
    every i in 0..j { result[j].start - result[i].start >= pattern.period }
  }

  Limits { pair, volume, duration, last_end } = limits_of(history, caps) else return []
  var passes = List<Contact>(), start = pattern.last_start
  for done in 0..passes_ahead {
    invariant start.micros() == pattern.last_start.micros() + done * pattern.period.micros()
    invariant every predicted in passes {
      is_on_schedule(predicted.start, pattern, done) and is_worst_case(predicted, history, caps)
    }

    invariant every predicted: Contact {
      if is_on_schedule(predicted.start, pattern, done)
          and is_worst_case(predicted, history, caps) {
        passes.has(predicted)
      }
    }

    start += pattern.period
    end = start + duration
    if end - start < duration { break }  // The pass would run past the last Moment that there is.

    // The last pass may have run on for longer than a period.
    if start >= last_end { passes.push(Contact { pair, start, end, volume }) }
  }

  passes
}

// Returns the next passes of one pair's live series in time order, without any that overlap.
pub fn next_daily_passes(history: [Contact], caps: Caps, options: Inference) -> List<Contact> {
  proved require caps.are_within(history)
  proved require every seen in history { seen.pair == history[0].pair }
  claim every predicted: Contact {
    result.has(predicted)
      == (is_on_daily_schedule(predicted.start, history, caps, options)
        and is_worst_case(predicted, history, caps))
  }

  claim are_in_start_order(result) and are_apart(result)

  limits = limits_of(history, caps) else return []
  live = live_series(history, caps.duration, options.steadiness)
  var dues = List<Due>()
  for at, series in live {
    invariant every due: Due {
      dues.has(due)
        == (live[..at].has(due.series) and due.is_centred(limits.duration, options.days_ahead))
    }

    invariant are_distinct(dues)

    dues.append(dues_of(series, limits.duration, options.days_ahead))
  }

  dues.sort_by(due => due.start)
  prove every due: Due { dues.has(due) == due.is_predicted(history, caps, options) }
  prove every due in dues { due.start >= limits.last_end } by {
    prove due.start.micros() >= due.series.start_after(1, limits.duration)
  }

  lone_passes(dues, limits)
}

spec fn are_distinct(dues: [Due]) -> Bool {
  every j in 0..dues.size {
    every i in 0..j { dues[i] != dues[j] }
  }
}

// Each pass is centred a whole number of periods after the series' latest middle.
fn dues_of(series: Series, duration: Duration, days_ahead: Size) -> List<Due> {
  proved require series.run.period > 0s and series.start_after(1, duration) >= -(1 << 59)
  claim every due: Due {
    result.has(due) == (due.series == series and due.is_centred(duration, days_ahead))
  }

  claim are_distinct(result)

  var dues = List<Due>(), micros = series.last_middle.micros() - duration.micros() / 2
  for done in 0..days_ahead {
    invariant micros == series.start_after(done, duration) and -(1 << 61) <= micros <= 1 << 61

    micros += series.run.period.micros()
    start = Moment.checked_from_micros(micros) else break
    dues.push(Due { series, start })
  }

  dues
}

// Returns the passes that would overlap no other. They're in time order and equally long, so one
// that overlaps any other overlaps a neighbor.
fn lone_passes(dues: [Due], limits: Limits) -> List<Contact> {
  proved require are_distinct(dues)
  proved require every j in 0..dues.size {
    every i in 0..j { dues[i].start <= dues[j].start }
  }

  claim every pass: Contact {
    result.has(pass)
      == (limits.fits(pass) and any due in dues {
        due.start == pass.start and is_alone(due, dues, limits.duration)
      })
  }

  claim are_in_start_order(result) and are_apart(result)

  Limits { pair, volume, duration, .. } = limits
  var passes = List<Contact>()
  for at, due in dues {
    invariant every pass in passes {
      limits.fits(pass) and any i in 0..at {
        dues[i].start == pass.start and is_alone(dues[i], dues, duration)
      }
    }

    invariant every pass: Contact {
      every i in 0..at {
        if limits.fits(pass) and dues[i].start == pass.start and is_alone(dues[i], dues, duration) {
          passes.has(pass)
        }
      }
    }

    start = due.start
    end = start + duration
    if end - start < duration { break }  // The pass would run past the last Moment that there is.
    if at > 0 and start - dues[at - 1].start < duration { continue }
    if at + 1 < dues.size and dues[at + 1].start < end { continue }
    passes.push(Contact { pair, start, end, volume })
  }

  passes
}

spec fn Limits.fits(self, pass: Contact) -> Bool {
  pass.pair == @pair and pass.volume == @volume and pass.end - pass.start == @duration
}

spec fn is_alone(due: Due, dues: [Due], duration: Duration) -> Bool {
  every other in dues { due.is_clear_of(other, duration) }
}

// Returns the passes that overlap no booked contact. All are of one pair, and the passes are in
// time order, so one sweep through both lists is enough.
pub fn clear_of(passes: [Contact], booked: [Contact]) -> List<Contact> {
  proved require every pass in passes {
    every promised in booked { pass.pair == promised.pair }
  }

  proved require are_in_start_order(passes)
  claim every pass: Contact {
    result.has(pass) == (passes.has(pass) and not booked.any(promised => pass.overlaps(promised)))
  }

  claim if are_apart(passes) { are_apart(result) }

  by_start = booked.sorted_by(promised => promised.start)
  var clear = List<Contact>(), next = 0
  for at, pass in passes {
    invariant every over in by_start[..next] { at > 0 and over.end <= passes[at - 1].start }

    while next < by_start.size and by_start[next].end <= pass.start { next += 1 }

    // Of the contacts that aren't over, this one starts first. If it misses the pass, they all do.
    if next == by_start.size or not pass.overlaps(by_start[next]) { clear.push(pass) }
  }

  clear
}
