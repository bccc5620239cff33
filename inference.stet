// Predicts a steady pair's next passes.

import ./contact { Contact }
import ./periods { Pattern, Steadiness }

// A pair is predicted for passes_ahead periods after its last logged pass, and no further. Errors
// add up with each period, and a pair that has fallen silent shouldn't be relied on forever.
pub data Inference { steadiness: Steadiness = Steadiness {}, passes_ahead: Size = 48 }

// Whether a prediction comes after every logged pass of its pair, of which there's at least one,
// and promises no more bytes and no more time than any of them.
pub spec fn is_within_history(predicted: Contact, log: [Contact]) -> Bool {
  (any seen in log { seen.pair == predicted.pair }) and every seen in log {
    if seen.pair == predicted.pair {
      predicted.volume <= seen.volume
        and predicted.end - predicted.start <= seen.end - seen.start
        and predicted.start >= seen.end
    }
  }
}

// The history is all that was ever logged for the pattern's pair, and not just its steady run.
pub fn next_passes(history: [Contact], pattern: Pattern, passes_ahead: Size) -> List<Contact> {
  claim every predicted in result { is_within_history(predicted, history) }

  first = history.first() else return []
  var volume = first.volume, duration = first.duration(), last_end = first.end
  for at, seen in history {
    invariant every earlier in history[..at] {
      volume <= earlier.volume and duration <= earlier.duration() and last_end >= earlier.end
    }

    volume = min(volume, seen.volume)
    duration = min(duration, seen.duration())
    last_end = max(last_end, seen.end)
  }

  var passes = List<Contact>(), start = pattern.last_start
  for _ in 0..passes_ahead {
    start += pattern.period
    end = start + duration
    if end - start < duration { break }  // The pass would run past the last Moment that there is.

    // The last pass may have run on for longer than a period.
    if start >= last_end {
      passes.push(Contact { pair: first.pair, start, end, volume })
    }
  }

  passes
}
