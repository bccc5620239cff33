// Predicts a pair that has exactly one ground station, from each of the daily series that
// series.stet finds.

import ./caps { Caps }
import ./contact { Contact, are_apart, are_in_start_order }
import ./inference { Inference, Limits, is_worst_case, limits_of }
import ./series { Series, live_series, same_entries_same_series }
import ./time_limits { first_moment, last_moment }

// A start that a series predicts. Two series may predict the same one.
data Due { series: Series, start: Moment }

// Returns the predictions of one pair's live series in time order, without any that overlap.
pub fn daily_predictions(history: [Contact], caps: Caps, options: Inference) -> List<Contact> {
  proved require caps.are_within(history)
  proved require every seen in history { seen.pair == history[0].pair }
  claim every predicted: Contact {
    result.has(predicted)
      == (is_on_daily_schedule(predicted.start, history, caps, options)
        and is_worst_case(predicted, history, caps))
  }

  claim are_in_start_order(result) and are_apart(result)

  limits = limits_of(history, caps) else return []
  live = live_series(history, caps.duration, options.steadiness)
  var dues = List<Due>()
  for at, series in live {
    invariant every due: Due {
      dues.has(due)
        == (live[..at].has(due.series) and due.is_centred(caps.duration, options.days_ahead))
    }

    invariant are_distinct(dues)

    dues.append(dues_of(series, caps.duration, options.days_ahead))
  }

  dues.sort_by(due => due.start)
  prove every due: Due { dues.has(due) == due.is_predicted(history, caps, options) }
  prove every due in dues { due.start >= limits.last_end }

  lone_predictions(dues, limits)
}

// Each prediction is centred a whole number of periods after the series' latest middle.
fn dues_of(series: Series, duration: Duration, days_ahead: Size) -> List<Due> {
  proved require series.run.period > 0s
  proved require series.start_after(1, duration) >= first_moment.micros()
  claim every due: Due {
    result.has(due) == (due.series == series and due.is_centred(duration, days_ahead))
  }

  claim are_distinct(result)

  var dues = List<Due>(), micros = series.last_middle.micros() - duration.micros() / 2
  for done in 0..days_ahead {
    invariant micros == series.start_after(done, duration)

    // This is why the sum can't overflow, however many days are asked for.
    invariant done == 0 or first_moment.micros() <= micros <= last_moment.micros()

    micros += series.run.period.micros()
    start = Moment.checked_from_micros(micros) else break
    dues.push(Due { series, start })
  }

  dues
}

// Returns the predictions that would overlap no other. They're in time order and equally long, so
// one that overlaps any other overlaps a neighbor.
fn lone_predictions(dues: [Due], limits: Limits) -> List<Contact> {
  proved require are_distinct(dues)
  proved require every j in 0..dues.size {
    every i in 0..j { dues[i].start <= dues[j].start }
  }

  claim every predicted: Contact {
    result.has(predicted)
      == (limits.fits(predicted) and any due in dues {
        due.start == predicted.start and is_alone(due, dues, limits.caps.duration)
      })
  }

  claim are_in_start_order(result) and are_apart(result)

  duration = limits.caps.duration
  var predictions = List<Contact>()
  for at, due in dues {
    invariant every predicted in predictions {
      limits.fits(predicted) and any i in 0..at {
        dues[i].start == predicted.start and is_alone(dues[i], dues, duration)
      }
    }

    invariant every predicted: Contact {
      every i in 0..at {
        if limits.fits(predicted)
            and dues[i].start == predicted.start
            and is_alone(dues[i], dues, duration) {
          predictions.has(predicted)
        }
      }
    }

    start = due.start
    end = start + duration
    if end - start < duration { break }  // It would run past the last Moment that there is.
    if at > 0 and start - dues[at - 1].start < duration { continue }
    if at + 1 < dues.size and dues[at + 1].start < end { continue }
    predictions.push(Contact { pair: limits.pair, start, end, volume: limits.caps.volume })
  }

  predictions
}

// Whether a start is that of a prediction centred from 1 to days_ahead periods after its series'
// latest middle.
spec fn Due.is_centred(self, duration: Duration, days_ahead: Int) -> Bool {
  any periods in 1..days_ahead + 1 { @start.micros() == @series.start_after(periods, duration) }
}

// Whether a steady series that hasn't lapsed predicts this start.
spec fn Due.is_predicted(self, history: [Contact], caps: Caps, options: Inference) -> Bool {
  @series.is_live(history, caps.duration, options.steadiness)
    and @is_centred(caps.duration, options.days_ahead)
}

spec fn Due.is_clear_of(self, other: Due, duration: Duration) -> Bool {
  other == self or @start - other.start >= duration or other.start - @start >= duration
}

// Whether one of the history's series predicts this start, and no other prediction would overlap
// it.
pub spec fn is_on_daily_schedule(
  start: Moment,
  history: [Contact],
  caps: Caps,
  options: Inference,
) -> Bool {
  any due: Due {
    due.start == start and due.is_predicted(history, caps, options) and every other: Due {
      if other.is_predicted(history, caps, options) { due.is_clear_of(other, caps.duration) }
    }
  }
}

spec fn are_distinct(dues: [Due]) -> Bool {
  every j in 0..dues.size {
    every i in 0..j { dues[i] != dues[j] }
  }
}

spec fn is_alone(due: Due, dues: [Due], duration: Duration) -> Bool {
  every other in dues { due.is_clear_of(other, duration) }
}

// The order of a history doesn't matter, and nor do repeats.
pub proof fn same_entries_same_schedule(
  one: [Contact],
  other: [Contact],
  caps: Caps,
  options: Inference,
) {
  require every seen in one { other.has(seen) }
  require every seen in other { one.has(seen) }
  claim every start: Moment {
    is_on_daily_schedule(start, one, caps, options)
      == is_on_daily_schedule(start, other, caps, options)
  }

  same_entries_same_series(one, other, caps.duration, options.steadiness)
  prove every due: Due {
    due.is_predicted(one, caps, options) == due.is_predicted(other, caps, options)
  }
}
