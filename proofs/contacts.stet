// What's proved of two networks, and so can't be the claim of one call.

part of contacts

import ../forgotten { record_of }

// Patterns and predictions depend on nothing that a network doesn't list, so a rebuild loses none.
pub proof fn same_lists_same_predictions(one: Network, other: Network) {
  require one.observed_contacts() == other.observed_contacts()
  require one.confirmed_contacts() == other.confirmed_contacts()
  require one.ground_stations() == other.ground_stations()
  require one.cap_records() == other.cap_records()
  claim every steadiness: Steadiness {
    every pattern: Pattern {
      one.has_pattern(pattern, steadiness) == other.has_pattern(pattern, steadiness)
    }
  }

  claim every options: Inference {
    every predicted: Contact {
      one.predicts(predicted, options) == other.predicts(predicted, options)
    }
  }

  prove every pair: Pair {
    worst_of(one.ever_logged(pair)) == worst_of(other.ever_logged(pair))
  } by {
    if worst_of(one.forgotten.of_pair(pair)) is some(worst) {
      prove one.cap_records().has(record_of(pair, worst))
    }

    if worst_of(other.forgotten.of_pair(pair)) is some(worst) {
      prove other.cap_records().has(record_of(pair, worst))
    }

    prove worst_of(one.forgotten.of_pair(pair)) == worst_of(other.forgotten.of_pair(pair))
  }
}
