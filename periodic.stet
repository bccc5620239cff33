// Predicts a pair that has no ground station, or two, at whole periods after its last pass.

import ./caps { Caps }
import ./contact { Contact }
import ./inference { Limits, is_within_history, is_worst_case, limits_of }
import ./periods { Pattern }

// Returns the predictions in time order. The history is all that's in the log for the pattern's
// pair, and not just its steady run.
pub fn periodic_predictions(
  history: [Contact],
  caps: Caps,
  pattern: Pattern,
  passes_ahead: Size,
) -> List<Contact> {
  proved require caps.are_within(history)
  proved require pattern.period > 0s and every seen in history { seen.pair == pattern.pair }
  claim every predicted in result { is_within_history(predicted, history) }
  claim every predicted: Contact {
    result.has(predicted)
      == (is_on_schedule(predicted.start, pattern, passes_ahead)
        and is_worst_case(predicted, history, caps))
  }

  claim every j in 0..result.size {
    every i in 0..j { result[j].start - result[i].start >= pattern.period }
  }

  Limits { pair, last_end, .. } = limits_of(history, caps) else return []
  var predictions = List<Contact>(), start = pattern.last_start
  for done in 0..passes_ahead {
    invariant start.micros() == pattern.last_start.micros() + done * pattern.period.micros()
    invariant every predicted in predictions {
      is_on_schedule(predicted.start, pattern, done) and is_worst_case(predicted, history, caps)
    }

    invariant every predicted: Contact {
      if is_on_schedule(predicted.start, pattern, done)
          and is_worst_case(predicted, history, caps) {
        predictions.has(predicted)
      }
    }

    start += pattern.period
    end = start + caps.duration
    if end - start < caps.duration { break }  // It would run past the last Moment that there is.

    // The last pass may have run on for longer than a period.
    if start >= last_end {
      predictions.push(Contact { pair, start, end, volume: caps.volume })
    }
  }

  predictions
}

// Whether a time is from 1 to passes_ahead whole periods after the start of the last pass.
pub spec fn is_on_schedule(start: Moment, pattern: Pattern, passes_ahead: Int) -> Bool {
  any periods in 1..passes_ahead + 1 {
    start.micros() == pattern.last_start.micros() + periods * pattern.period.micros()
  }
}
