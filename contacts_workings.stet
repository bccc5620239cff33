// Works out a network's patterns and predictions, one pair at a time.

part of contacts

import ./caps { caps_set_by, tightened }
import ./clashes { clear_of }
import ./daily { daily_predictions, same_entries_same_schedule }
import ./inference { same_entries_same_worst_case }
import ./pass { same_entries_same_passes }
import ./periodic { periodic_predictions }
import ./periods { find_pattern }
import ./series { live_series, same_entries_same_series }

// What a pair's patterns and predictions both come from. The history is its entries that are still
// in the log.
type Outlook { history: List<Contact>, rhythm: Rhythm }

// How a pair's passes repeat. A daily pair's caps decide which of its series have lapsed. A
// periodic pair's only matter to its predictions, so `patterns` doesn't pay to work them out.
type Rhythm = periodic(Pattern) | daily(Caps)

fn Network.find_patterns(self, steadiness: Steadiness) -> List<Pattern> {
  claim every pattern: Pattern { result.has(pattern) == @has_pattern(pattern, steadiness) }
  claim every pair: Pair {
    if not @has_one_station(pair) {
      @is_steady_pair(pair, steadiness) == any pattern in result { pattern.pair == pair }
    }
  }

  var found = List<Pattern>()
  pairs = @observed.all_pairs()
  for at, pair in pairs {
    invariant every pattern: Pattern {
      found.has(pattern) == (pairs[..at].has(pattern.pair) and @has_pattern(pattern, steadiness))
    }

    invariant every done in pairs[..at] {
      if not @has_one_station(done) and @is_steady_pair(done, steadiness) {
        any pattern in found { pattern.pair == done }
      }
    }

    found.append(@patterns_of(pair, steadiness))
  }

  prove every pair: Pair {
    if logged_starts(@history_of(pair), steadiness.longest_dropout).size > 0 { pairs.has(pair) }
  }

  found
}

fn Network.patterns_of(self, pair: Pair, steadiness: Steadiness) -> List<Pattern> {
  claim every pattern: Pattern {
    result.has(pattern) == (pattern.pair == pair and @has_pattern(pattern, steadiness))
  }

  claim if not @has_one_station(pair) { (result.size > 0) == @is_steady_pair(pair, steadiness) }

  Outlook { history, rhythm } = @outlook_of(pair, steadiness) else return []
  match rhythm {
    :periodic(pattern) => [pattern]
    :daily(caps) => {
      proof same_entries_same_series(history, @history_of(pair), caps.duration, steadiness)
      patterns = live_series(history, caps.duration, steadiness).map(one => one.pattern(pair))
      prove every pattern in patterns { pattern.pair == pair and @has_pattern(pattern, steadiness) }
      prove every pattern: Pattern {
        if pattern.pair == pair and @has_pattern(pattern, steadiness) { patterns.has(pattern) }
      }

      patterns
    }
  }
}

// Both marked calls go through this. If one called the other, importers would have to grant that.
fn Network.infer(self, options: Inference) -> List<Contact> {
  claim every predicted: Contact { result.has(predicted) == @predicts(predicted, options) }
  claim every predicted in result { is_within_history(predicted, @observed_contacts()) }
  claim every predicted in result { is_no_better_than(predicted, @forgotten_contacts()) }
  claim every predicted in result {
    every promised in @confirmed_contacts() { not predicted.overlaps(promised) }
  }

  claim are_in_start_order(result) and are_apart(result)

  var inferred = List<Contact>()
  pairs = @observed.all_pairs()
  for at, pair in pairs {
    invariant every predicted: Contact {
      inferred.has(predicted) == (pairs[..at].has(predicted.pair) and @predicts(predicted, options))
    }

    invariant are_apart(inferred)

    inferred.append(@infer_pair(pair, options))
  }

  inferred.sort_by(predicted => predicted.start)
  inferred
}

fn Network.infer_pair(self, pair: Pair, options: Inference) -> List<Contact> {
  claim every predicted: Contact {
    result.has(predicted) == (predicted.pair == pair and @predicts(predicted, options))
  }

  claim are_apart(result)

  Outlook { history, rhythm } = @outlook_of(pair, options.steadiness) else return []
  match rhythm {
    :periodic(pattern) => {
      caps = @caps_of(pair, history) else return []
      proof same_entries_same_worst_case(history, @history_of(pair), caps)
      predictions = periodic_predictions(history, caps, pattern, options.passes_ahead)
      clear_of(predictions, @confirmed.of_pair(pair))
    }
    :daily(caps) => {
      proof same_entries_same_worst_case(history, @history_of(pair), caps)
      proof same_entries_same_schedule(history, @history_of(pair), caps, options)
      clear_of(daily_predictions(history, caps, options), @confirmed.of_pair(pair))
    }
  }
}

// Returns none if the pair can have no pattern.
fn Network.outlook_of(self, pair: Pair, steadiness: Steadiness) -> Outlook? {
  claim if result is some(outlook) {
    (every seen in outlook.history { @history_of(pair).has(seen) })
      and every seen in @history_of(pair) { outlook.history.has(seen) }
  }

  claim if not @has_one_station(pair) { (result is not none) == @is_steady_pair(pair, steadiness) }
  claim if result is none {
    every pattern: Pattern {
      pattern.pair != pair or not @has_pattern(pattern, steadiness)
    }
  }

  claim if result?.rhythm is some(:daily(caps)) {
    @has_one_station(pair) and caps == worst_of(@ever_logged(pair))
  }

  claim if result?.rhythm is some(:periodic(found)) {
    not @has_one_station(pair) and every pattern: Pattern {
      (pattern.pair == pair and @has_pattern(pattern, steadiness)) == (pattern == found)
    }
  }

  history = @observed.of_pair(pair)
  proof same_entries_same_passes(history, @history_of(pair), steadiness.longest_dropout)
  rhythm = if @is_daily(pair) {
    Rhythm.daily(try @caps_of(pair, history))
  } else {
    Rhythm.periodic(try find_pattern(history, steadiness))
  }

  Outlook { history, rhythm }
}

// Whether the pair has exactly one ground station, and so is predicted by daily series.
fn Network.is_daily(self, pair: Pair) -> Bool {
  claim result == @has_one_station(pair)

  @stations.has(pair.first) != @stations.has(pair.second)
}

// Returns the smallest volume and the shortest duration that were ever logged for a pair. The
// history is its entries that are still in the log.
fn Network.caps_of(self, pair: Pair, history: [Contact]) -> Caps? {
  proved require every seen in history { @history_of(pair).has(seen) }
  proved require every seen in @history_of(pair) { history.has(seen) }
  claim result == worst_of(@ever_logged(pair))

  var worst = @forgotten.caps_of(pair)
  for at, seen in history {
    invariant if worst is some(caps) {
      caps.are_worst_of(@forgotten.of_pair(pair) + history[..at])
    } else {
      at == 0 and @forgotten.of_pair(pair).is_empty()
    }

    worst = tightened(worst, caps_set_by(seen))
  }

  worst
}
