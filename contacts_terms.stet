// The terms in which the public calls' claims are stated. None of this runs, and an importer's own
// claims can use whatever is pub.

part of contacts

import ./caps { worst_of }
import ./daily { is_on_daily_schedule }
import ./inference { is_worst_case }
import ./pass { logged_starts }
import ./periodic { is_on_schedule }
import ./periods { is_steady }
import ./series { Series }

// Every entry that has been taken out of the log, and one that stands for each record that was
// given. A network doesn't store them.
pub spec fn Network.forgotten_contacts(self) -> [Contact] { @forgotten.all() }

// A pair's entries that are still in the log.
pub spec fn Network.history_of(self, pair: Pair) -> [Contact] {
  @observed_contacts().filter(seen => seen.pair == pair)
}

// Every entry that was ever logged for a pair, whether or not it has been forgotten.
spec fn Network.ever_logged(self, pair: Pair) -> [Contact] {
  @forgotten.of_pair(pair) + @history_of(pair)
}

pub spec fn Network.has_one_station(self, pair: Pair) -> Bool {
  @ground_stations().has(pair.first) != @ground_stations().has(pair.second)
}

pub spec fn Network.is_steady_pair(self, pair: Pair, steadiness: Steadiness) -> Bool {
  is_steady(logged_starts(@history_of(pair), steadiness.longest_dropout), steadiness)
}

// Whether the log shows that the pattern's pair is steady, with just this period. If the pair has
// exactly one ground station, it's one of its series that has to be steady, and not have lapsed.
pub spec fn Network.has_pattern(self, pattern: Pattern, steadiness: Steadiness) -> Bool {
  history = @history_of(pattern.pair)
  if @has_one_station(pattern.pair) {
    worst_of(@ever_logged(pattern.pair)) is some(worst) and any series: Series {
      series.is_live(history, worst.duration, steadiness)
        and pattern.period == series.run.period
        and pattern.passes == series.run.passes
        and pattern.last_start == series.last_start
    }
  } else {
    pattern.describes(logged_starts(history, steadiness.longest_dropout), steadiness)
  }
}

// Whether a prediction of this pair is due to start at this time.
pub spec fn Network.is_due(self, pair: Pair, start: Moment, options: Inference) -> Bool {
  if @has_one_station(pair) {
    worst_of(@ever_logged(pair)) is some(worst)
      and is_on_daily_schedule(start, @history_of(pair), worst, options)
  } else {
    any pattern: Pattern {
      pattern.pair == pair
        and @has_pattern(pattern, options.steadiness)
        and is_on_schedule(start, pattern, options.passes_ahead)
    }
  }
}

// Whether this is one of a pair's predictions, with nothing confirmed in its place.
pub spec fn Network.predicts(self, predicted: Contact, options: Inference) -> Bool {
  @is_due(predicted.pair, predicted.start, options)
    and worst_of(@ever_logged(predicted.pair)) is some(worst)
    and is_worst_case(predicted, @history_of(predicted.pair), worst)
    and every promised in @confirmed_contacts() { not predicted.overlaps(promised) }
}

// Whether each hop is on a confirmed contact, and says so.
pub spec fn Network.is_confirmed(self, route: Route) -> Bool {
  every leg in route.hops {
    leg.basis == :confirmed and @confirmed_contacts().has(leg.contact)
  }
}

// Whether each hop is on a confirmed contact or a predicted one, and says which.
pub spec fn Network.is_expected(self, route: Route, options: Inference) -> Bool {
  every leg in route.hops {
    match leg.basis {
      :confirmed => @confirmed_contacts().has(leg.contact)
      :inferred => @predicts(leg.contact, options)
    }
  }
}
