// The options for predicting, and the limits that every prediction keeps. Predictions are made in
// periodic.stet and daily.stet.

import ./caps { Caps, amounts_of }
import ./contact { Contact, Pair }
import ./periods { Steadiness }

// A pair is predicted for passes_ahead periods after its last pass, and no further. Errors add up
// with each period, and a pair that has fallen silent shouldn't be relied on forever. If a pair has
// exactly one ground station, each of its series is predicted for days_ahead periods instead.
pub data Inference {
  steadiness: Steadiness = Steadiness {},
  passes_ahead: Size = 48,
  days_ahead: Size = 3,
}

// What a pair's caps and history allow a prediction. It can't start before the last entry's end.
pub data Limits { pair: Pair, caps: Caps, last_end: Moment }

// Returns none if the history is empty.
pub fn limits_of(history: [Contact], caps: Caps) -> Limits? {
  proved require caps.are_within(history)
  proved require every seen in history { seen.pair == history[0].pair }
  claim (result is none) == history.is_empty()
  claim if result is some(limits) {
    limits.caps == caps and any seen in history { seen.end == limits.last_end }
  }

  claim if result is some(limits) {
    every predicted: Contact {
      is_worst_case(predicted, history, caps)
        == (limits.fits(predicted) and predicted.start >= limits.last_end)
    }
  }

  last = try history.max_by(seen => seen.end)
  Limits { pair: last.pair, caps, last_end: last.end }
}

pub spec fn Limits.fits(self, predicted: Contact) -> Bool {
  predicted.pair == @pair and amounts_of(predicted) == @caps
}

// Whether a prediction promises no more bytes and no more time than any of these entries that's of
// its pair.
pub spec fn is_no_better_than(predicted: Contact, entries: [Contact]) -> Bool {
  every seen in entries {
    if seen.pair == predicted.pair { amounts_of(predicted).are_at_most(amounts_of(seen)) }
  }
}

// Whether a prediction's pair has entries in the log, and it's after them all and no better.
pub spec fn is_within_history(predicted: Contact, log: [Contact]) -> Bool {
  (any seen in log { seen.pair == predicted.pair })
    and is_no_better_than(predicted, log)
    and every seen in log {
      if seen.pair == predicted.pair { predicted.start >= seen.end }
    }
}

// Whether a prediction has just its pair's caps, and comes after all of its history.
pub spec fn is_worst_case(predicted: Contact, history: [Contact], caps: Caps) -> Bool {
  is_within_history(predicted, history) and amounts_of(predicted) == caps
}

// The order of a history doesn't matter, and nor do repeats.
pub proof fn same_entries_same_worst_case(one: [Contact], other: [Contact], caps: Caps) {
  require every seen in one { other.has(seen) }
  require every seen in other { one.has(seen) }
  claim every predicted: Contact {
    is_worst_case(predicted, one, caps) == is_worst_case(predicted, other, caps)
  }
}
