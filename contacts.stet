// Predicts the contacts of a delay-tolerant network from a log of past ones, and plans routes for
// bundles.

pub module

must only panic explicitly

import ./caps { Caps, caps_set_by, tightened, worst_of }
import ./clashes { clear_of }
import ./contact { are_apart, are_in_start_order, check_amounts }
import ./contact_csv { read_contacts }
import ./contact_table { ContactTable }
import ./daily { daily_predictions, is_on_daily_schedule, same_entries_same_schedule }
import ./forgotten { Forgotten, record_of }
import ./hop
import ./inference { is_no_better_than, is_within_history, is_worst_case }
import ./pass { logged_starts, same_entries_same_passes }
import ./periodic { is_on_schedule, periodic_predictions }
import ./periods { find_pattern, is_steady }
import ./routing { Candidate, earliest_route, is_possible }
import ./series { Series, live_series, same_entries_same_series }

pub type Volume = contact.Volume

pub type Node = contact.Node
pub type Pair = contact.Pair
pub type Contact = contact.Contact
pub type ContactError = contact.ContactError
pub type CapRecord = forgotten.CapRecord
pub type ReadError = contact_csv.ReadError
pub type BundleSize = hop.BundleSize
pub type Bundle = hop.Bundle
pub type Basis = hop.Basis
pub type Hop = hop.Hop
pub type Route = routing.Route
pub type PassCount = periods.PassCount
pub type Percent = periods.Percent
pub type Dropout = pass.Dropout
pub type Steadiness = periods.Steadiness
pub type Pattern = periods.Pattern
pub type Inference = inference.Inference

// What's known of a network: the passes that were seen, the caps of those that were forgotten, the
// future contacts that an operator has confirmed, the nodes that store bundles, and those that are
// ground stations.
pub type Network {
  observed: ContactTable,
  forgotten: Forgotten,
  confirmed: ContactTable,
  storing: Set<Node>,
  stations: Set<Node>,
}
  claim every pub method except [forget_ended_by, add_cap_record] {
    @forgotten_contacts() == (old self).forgotten_contacts()
  }

pub fn Network.new() -> Network {
  claim result.observed_contacts().is_empty() and result.confirmed_contacts().is_empty()
  claim result.storing_nodes().is_empty() and result.ground_stations().is_empty()
  claim result.forgotten_contacts().is_empty()

  Network {
    observed: ContactTable(),
    forgotten: Forgotten(),
    confirmed: ContactTable(),
    storing: Set(),
    stations: Set(),
  }
}

pub fn Network.observed_contacts(self) -> [Contact] { @observed.all() }

// Every entry that has been taken out of the log, and one that stands for each record that was
// given. A network doesn't store them.
pub spec fn Network.forgotten_contacts(self) -> [Contact] { @forgotten.all() }

pub fn Network.confirmed_contacts(self) -> [Contact] { @confirmed.all() }

// Returns the nodes that store bundles, in the order they were first declared.
pub fn Network.storing_nodes(self) -> List<Node> { @storing.keys() }

// Returns the ground stations, in the order they were first declared.
pub fn Network.ground_stations(self) -> List<Node> { @stations.keys() }

// Logs a pass that was seen. Passes may be logged in any order.
pub fn Network.observe(edit self, take seen: Contact) {
  claim @observed_contacts() == (old self).observed_contacts() + [old seen]
  claim @confirmed_contacts() == (old self).confirmed_contacts()
  claim @storing_nodes() == (old self).storing_nodes()
  claim @ground_stations() == (old self).ground_stations()

  @observed.add(seen)
}

// Records a contact that an operator has confirmed.
pub fn Network.confirm(edit self, take promised: Contact) {
  claim @confirmed_contacts() == (old self).confirmed_contacts() + [old promised]
  claim @observed_contacts() == (old self).observed_contacts()
  claim @storing_nodes() == (old self).storing_nodes()
  claim @ground_stations() == (old self).ground_stations()

  @confirmed.add(promised)
}

// Logs each row of a CSV text as a pass that was seen. If a row is bad, none is logged.
pub fn Network.observe_csv(edit self, text: Str) fails ReadError {
  claim if fails { identical(self, old self) }
  claim if succeeds {
    @observed_contacts() == (old self).observed_contacts() + read_contacts(text)
  }

  claim @confirmed_contacts() == (old self).confirmed_contacts()
  claim @storing_nodes() == (old self).storing_nodes()
  claim @ground_stations() == (old self).ground_stations()

  for seen in read_contacts(text) { @observe(seen) }
}

// Confirms each row of a CSV text. If a row is bad, none is confirmed.
pub fn Network.confirm_csv(edit self, text: Str) fails ReadError {
  claim if fails { identical(self, old self) }
  claim if succeeds {
    @confirmed_contacts() == (old self).confirmed_contacts() + read_contacts(text)
  }

  claim @observed_contacts() == (old self).observed_contacts()
  claim @storing_nodes() == (old self).storing_nodes()
  claim @ground_stations() == (old self).ground_stations()

  for promised in read_contacts(text) { @confirm(promised) }
}

// Forgets each log entry that ended at or before this moment, and returns how many there were.
// They still count toward their pair's smallest volume and shortest duration.
pub fn Network.forget_ended_by(edit self, moment: Moment) -> Size {
  spec log = (old self).observed_contacts()

  claim terminates
  claim never panics
  claim @observed_contacts() == log.filter(seen => seen.end > moment)
  claim @forgotten_contacts()
    == (old self).forgotten_contacts() + log.filter(seen => seen.end <= moment)
  claim result == log.size - @observed_contacts().size
  claim if result == 0 { identical(self, old self) }
  claim @confirmed_contacts() == (old self).confirmed_contacts()
  claim @storing_nodes() == (old self).storing_nodes()
  claim @ground_stations() == (old self).ground_stations()
  claim every bundle: Bundle { @route(bundle) == (old self).route(bundle) }

  count = @observed.all().count(seen => seen.end <= moment)
  if count == 0 { return 0 }

  // A new table gives the old one's memory back, and lists pairs by their first remaining entry.
  var kept = ContactTable()
  for seen in @observed.all() {
    if seen.end <= moment { @forgotten.add_entry(seen) } else { kept.add(seen) }
  }

  @observed = kept
  count
}

// Returns a record for each pair that has had entries forgotten, or has been given one. Pairs come
// in the order they first got a record.
pub fn Network.cap_records(self) -> List<CapRecord> {
  claim every record: CapRecord {
    result.has(record)
      == record.describes(@forgotten_contacts().filter(seen => seen.pair == record.pair))
  }

  claim every j in 0..result.size {
    every i in 0..j { result[i].pair != result[j].pair }
  }

  @forgotten.records()
}

// Gives a pair a record, such as one that was saved before a restart. It counts as a forgotten
// entry of that volume and duration, so it never raises a cap.
pub fn Network.add_cap_record(edit self, a: Str, b: Str, volume: Int, duration: Duration)
    fails ContactError {
  claim fails == (a.is_empty() or b.is_empty() or a == b or volume < 0 or duration <= 0s)
  claim if fails { identical(self, old self) }
  claim if succeeds {
    @forgotten_contacts().last() is some(given)
      and @forgotten_contacts() == (old self).forgotten_contacts() + [given]
      and given.pair.connects(a, b)
      and given.volume == volume
      and given.end - given.start == duration
  }

  claim @observed_contacts() == (old self).observed_contacts()
  claim @confirmed_contacts() == (old self).confirmed_contacts()
  claim @storing_nodes() == (old self).storing_nodes()
  claim @ground_stations() == (old self).ground_stations()

  pair = Pair(a, b)
  check_amounts(volume, duration)
  @forgotten.add_record(pair, Caps { volume, duration })
}

// Declares that a node stores bundles, in any amount and for any time. It needn't have any contacts
// yet, and declaring it again changes nothing.
pub fn Network.declare_storing(edit self, node: Str) fails ContactError {
  spec before = (old self).storing_nodes()

  claim fails == node.is_empty()
  claim @storing_nodes() == if fails or before.has(node) { before } else { before + [node] }
  claim @observed_contacts() == (old self).observed_contacts()
  claim @confirmed_contacts() == (old self).confirmed_contacts()
  claim @ground_stations() == (old self).ground_stations()

  if node.is_empty() { fail :unnamed_node }
  @storing.add(node)
}

// Declares that a node is a ground station. It needn't have any contacts yet, and declaring it
// again changes nothing.
pub fn Network.declare_ground_station(edit self, node: Str) fails ContactError {
  spec before = (old self).ground_stations()

  claim fails == node.is_empty()
  claim @ground_stations() == if fails or before.has(node) { before } else { before + [node] }
  claim @observed_contacts() == (old self).observed_contacts()
  claim @confirmed_contacts() == (old self).confirmed_contacts()
  claim @storing_nodes() == (old self).storing_nodes()

  // It changes no route over confirmed contacts, and no pattern or prediction of another pair.
  claim every bundle: Bundle { @route(bundle) == (old self).route(bundle) }
  claim every steadiness: Steadiness {
    every pattern: Pattern {
      if pattern.pair.first != node and pattern.pair.second != node {
        @has_pattern(pattern, steadiness) == (old self).has_pattern(pattern, steadiness)
      }
    }
  }

  claim every options: Inference {
    every predicted: Contact {
      if predicted.pair.first != node and predicted.pair.second != node {
        @predicts(predicted, options) == (old self).predicts(predicted, options)
      }
    }
  }

  if node.is_empty() { fail :unnamed_node }
  @stations.add(node)
}

pub spec fn Network.has_one_station(self, pair: Pair) -> Bool {
  @ground_stations().has(pair.first) != @ground_stations().has(pair.second)
}

// Whether the pair has exactly one ground station, and so is predicted by daily series.
fn Network.is_daily(self, pair: Pair) -> Bool {
  claim result == @has_one_station(pair)

  @stations.has(pair.first) != @stations.has(pair.second)
}

pub spec fn Network.history_of(self, pair: Pair) -> [Contact] {
  @observed_contacts().filter(seen => seen.pair == pair)
}

// Every entry that was ever logged for a pair, whether or not it has been forgotten.
spec fn Network.ever_logged(self, pair: Pair) -> [Contact] {
  @forgotten.of_pair(pair) + @history_of(pair)
}

// Returns the smallest volume and the shortest duration that were ever logged for a pair. The
// history is its entries that are still in the log.
fn Network.caps_of(self, pair: Pair, history: [Contact]) -> Caps? {
  proved require every seen in history { @history_of(pair).has(seen) }
  proved require every seen in @history_of(pair) { history.has(seen) }
  claim result == worst_of(@ever_logged(pair))

  var worst = @forgotten.caps_of(pair)
  for at, seen in history {
    invariant if worst is some(caps) {
      caps.are_worst_of(@forgotten.of_pair(pair) + history[..at])
    } else {
      at == 0 and @forgotten.of_pair(pair).is_empty()
    }

    worst = tightened(worst, caps_set_by(seen))
  }

  worst
}

pub spec fn Network.is_steady_pair(self, pair: Pair, steadiness: Steadiness) -> Bool {
  is_steady(logged_starts(@history_of(pair), steadiness.longest_dropout), steadiness)
}

// Whether the log shows that the pattern's pair is steady, with just this period. If the pair has
// exactly one ground station, it's one of its series that has to be steady, and not have lapsed.
pub spec fn Network.has_pattern(self, pattern: Pattern, steadiness: Steadiness) -> Bool {
  history = @history_of(pattern.pair)
  if @has_one_station(pattern.pair) {
    worst_of(@ever_logged(pattern.pair)) is some(worst) and any series: Series {
      series.is_live(history, worst.duration, steadiness)
        and pattern.period == series.run.period
        and pattern.passes == series.run.passes
        and pattern.last_start == series.last_start
    }
  } else {
    pattern.describes(logged_starts(history, steadiness.longest_dropout), steadiness)
  }
}

// Returns the pairs whose passes repeat with a steady period, in the order of their first entries
// in the log. A pair with exactly one ground station has a pattern for each steady daily series
// that hasn't lapsed, earliest latest pass first.
pub fn Network.patterns(self, steadiness: Steadiness = Steadiness {}) -> List<Pattern> {
  claim terminates
  claim never panics
  claim every pattern: Pattern { result.has(pattern) == @has_pattern(pattern, steadiness) }
  claim every pair: Pair {
    if not @has_one_station(pair) {
      @is_steady_pair(pair, steadiness) == any pattern in result { pattern.pair == pair }
    }
  }

  var found = List<Pattern>()
  pairs = @observed.all_pairs()
  for at, pair in pairs {
    invariant every pattern: Pattern {
      found.has(pattern) == (pairs[..at].has(pattern.pair) and @has_pattern(pattern, steadiness))
    }

    invariant every done in pairs[..at] {
      if not @has_one_station(done) and @is_steady_pair(done, steadiness) {
        any pattern in found { pattern.pair == done }
      }
    }

    found.append(@patterns_of(pair, steadiness))
  }

  prove every pair: Pair {
    if logged_starts(@history_of(pair), steadiness.longest_dropout).size > 0 { pairs.has(pair) }
  }

  found
}

fn Network.patterns_of(self, pair: Pair, steadiness: Steadiness) -> List<Pattern> {
  claim every pattern: Pattern {
    result.has(pattern) == (pattern.pair == pair and @has_pattern(pattern, steadiness))
  }

  claim if not @has_one_station(pair) { (result.size > 0) == @is_steady_pair(pair, steadiness) }

  history = @observed.of_pair(pair)
  proof same_entries_same_passes(history, @history_of(pair), steadiness.longest_dropout)
  if @is_daily(pair) {
    worst = @caps_of(pair, history) else return []
    proof same_entries_same_series(history, @history_of(pair), worst.duration, steadiness)
    live = live_series(history, worst.duration, steadiness)
    patterns = live.map(one => one.pattern(pair))
    prove every pattern in patterns { pattern.pair == pair and @has_pattern(pattern, steadiness) }
    prove every pattern: Pattern {
      if pattern.pair == pair and @has_pattern(pattern, steadiness) { patterns.has(pattern) }
    }

    return patterns
  }

  if find_pattern(history, steadiness) is some(pattern) { [pattern] } else { [] }
}

// Whether a pass of this pair is due to start at this time.
pub spec fn Network.is_due(self, pair: Pair, start: Moment, options: Inference) -> Bool {
  if @has_one_station(pair) {
    worst_of(@ever_logged(pair)) is some(worst)
      and is_on_daily_schedule(start, @history_of(pair), worst, options)
  } else {
    any pattern: Pattern {
      pattern.pair == pair
        and @has_pattern(pattern, options.steadiness)
        and is_on_schedule(start, pattern, options.passes_ahead)
    }
  }
}

// Whether this is one of a pair's next passes, with nothing confirmed in its place.
pub spec fn Network.predicts(self, predicted: Contact, options: Inference) -> Bool {
  @is_due(predicted.pair, predicted.start, options)
    and worst_of(@ever_logged(predicted.pair)) is some(worst)
    and is_worst_case(predicted, @history_of(predicted.pair), worst)
    and every promised in @confirmed_contacts() { not predicted.overlaps(promised) }
}

// Returns the next passes of every pattern, in the order they start. A pass that would overlap a
// confirmed contact of its pair is left out, since the operator knows better. So are two passes of
// a pair that would overlap each other.
pub restricted fn Network.inferred_contacts(
  self,
  options: Inference = Inference {},
) -> List<Contact> {
  weakens "These contacts are predictions, which nobody has confirmed and may not happen."
  claim terminates
  claim never panics
  claim every predicted: Contact { result.has(predicted) == @predicts(predicted, options) }
  claim every predicted in result { is_within_history(predicted, @observed_contacts()) }
  claim every predicted in result { is_no_better_than(predicted, @forgotten_contacts()) }
  claim every predicted in result {
    every promised in @confirmed_contacts() { not predicted.overlaps(promised) }
  }

  claim are_in_start_order(result) and are_apart(result)

  @infer(options)
}

// Both marked calls go through this. If one called the other, importers would have to grant that.
fn Network.infer(self, options: Inference) -> List<Contact> {
  claim every predicted: Contact { result.has(predicted) == @predicts(predicted, options) }
  claim every predicted in result { is_within_history(predicted, @observed_contacts()) }
  claim every predicted in result { is_no_better_than(predicted, @forgotten_contacts()) }
  claim every predicted in result {
    every promised in @confirmed_contacts() { not predicted.overlaps(promised) }
  }

  claim are_in_start_order(result) and are_apart(result)

  var inferred = List<Contact>()
  pairs = @observed.all_pairs()
  for at, pair in pairs {
    invariant every predicted: Contact {
      inferred.has(predicted) == (pairs[..at].has(predicted.pair) and @predicts(predicted, options))
    }

    invariant are_apart(inferred)

    inferred.append(@infer_pair(pair, options))
  }

  inferred.sort_by(predicted => predicted.start)
  inferred
}

fn Network.infer_pair(self, pair: Pair, options: Inference) -> List<Contact> {
  claim every predicted: Contact {
    result.has(predicted) == (predicted.pair == pair and @predicts(predicted, options))
  }

  claim are_apart(result)

  history = @observed.of_pair(pair)
  worst = @caps_of(pair, history) else return []
  proof same_entries_same_passes(history, @history_of(pair), options.steadiness.longest_dropout)
  prove every predicted: Contact {
    is_worst_case(predicted, history, worst) == is_worst_case(predicted, @history_of(pair), worst)
  }

  if @is_daily(pair) {
    proof same_entries_same_schedule(history, @history_of(pair), worst, options)
    return clear_of(daily_predictions(history, worst, options), @confirmed.of_pair(pair))
  }

  pattern = find_pattern(history, options.steadiness) else return []
  prove @has_pattern(pattern, options.steadiness) and pattern.pair == pair
  predictions = periodic_predictions(history, worst, pattern, options.passes_ahead)
  clear_of(predictions, @confirmed.of_pair(pair))
}

// Patterns and predictions depend on nothing that a network doesn't list, so a rebuild loses none.
pub proof fn same_lists_same_predictions(one: Network, other: Network) {
  require one.observed_contacts() == other.observed_contacts()
  require one.confirmed_contacts() == other.confirmed_contacts()
  require one.ground_stations() == other.ground_stations()
  require one.cap_records() == other.cap_records()
  claim every steadiness: Steadiness {
    every pattern: Pattern {
      one.has_pattern(pattern, steadiness) == other.has_pattern(pattern, steadiness)
    }
  }

  claim every options: Inference {
    every predicted: Contact {
      one.predicts(predicted, options) == other.predicts(predicted, options)
    }
  }

  prove every pair: Pair {
    worst_of(one.ever_logged(pair)) == worst_of(other.ever_logged(pair))
  } by {
    if worst_of(one.forgotten.of_pair(pair)) is some(worst) {
      prove one.cap_records().has(record_of(pair, worst))
    }

    if worst_of(other.forgotten.of_pair(pair)) is some(worst) {
      prove other.cap_records().has(record_of(pair, worst))
    }

    prove worst_of(one.forgotten.of_pair(pair)) == worst_of(other.forgotten.of_pair(pair))
  }
}

// Whether each hop is on a confirmed contact, and says so.
pub spec fn Network.is_confirmed(self, route: Route) -> Bool {
  every leg in route.hops {
    leg.basis == :confirmed and @confirmed_contacts().has(leg.contact)
  }
}

// Whether each hop is on a confirmed contact or a predicted one, and says which.
pub spec fn Network.is_expected(self, route: Route, options: Inference) -> Bool {
  every leg in route.hops {
    match leg.basis {
      :confirmed => @confirmed_contacts().has(leg.contact)
      :inferred => @predicts(leg.contact, options)
    }
  }
}

// Returns the route over confirmed contacts on which the bundle arrives soonest, or none if there
// isn't one. It reserves nothing, so two bundles may be given the same part of a contact.
pub fn Network.route(self, bundle: Bundle) -> Route? {
  claim terminates
  claim never panics
  claim if result is some(route) {
    route.is_in_time_order(bundle, @storing_nodes()) and route.delivers(bundle)
  }

  claim if result is some(route) { route.never_returns_to(@storing_nodes()) }
  claim if result is some(route) {
    every leg in route.hops {
      leg.basis == :confirmed and @confirmed_contacts().has(leg.contact)
    }
  }

  claim every other: Route {
    if other.is_in_time_order(bundle, @storing_nodes())
        and other.delivers(bundle)
        and @is_confirmed(other) {
      result is some(route) and route.arrival <= other.arrival
    }
  }

  earliest_route(candidates_for(bundle, @confirmed_contacts(), :confirmed), @storing, bundle)
}

// Like route, but may also use what inferred_contacts returns. Each hop says which kind it's on.
// If confirmed contacts alone arrive as soon, the route has no inferred hop.
pub restricted fn Network.route_with_inferred(
  self,
  bundle: Bundle,
  options: Inference = Inference {},
) -> Route? {
  weakens "The route may rely on predictions, which nobody has confirmed and may not happen."
  claim terminates
  claim never panics
  claim if result is some(route) {
    route.is_in_time_order(bundle, @storing_nodes()) and route.delivers(bundle)
  }

  claim if result is some(route) { route.never_returns_to(@storing_nodes()) }
  claim if result is some(route) {
    every leg in route.hops {
      match leg.basis {
        :confirmed => @confirmed_contacts().has(leg.contact)
        :inferred => is_within_history(leg.contact, @observed_contacts())
          and is_no_better_than(leg.contact, @forgotten_contacts())
      }
    }
  }

  claim if result is some(route) { @is_expected(route, options) }
  claim every other: Route {
    if other.is_in_time_order(bundle, @storing_nodes())
        and other.delivers(bundle)
        and @is_expected(other, options) {
      result is some(route) and route.arrival <= other.arrival
    }
  }

  // A prediction is only used if confirmed contacts alone would arrive later, or not at all.
  claim every other: Route {
    if other.is_in_time_order(bundle, @storing_nodes())
        and other.delivers(bundle)
        and @is_confirmed(other) {
      result is some(route) and (@is_confirmed(route) or route.arrival < other.arrival)
    }
  }

  confirmed = candidates_for(bundle, @confirmed_contacts(), :confirmed)
  inferred = candidates_for(bundle, @infer(options), :inferred)
  prove every other: Route {
    if other.is_in_time_order(bundle, @storing_nodes())
        and other.delivers(bundle)
        and @is_expected(other, options) {
      is_possible(other, confirmed + inferred, @storing, bundle)
    }
  }

  soonest = try earliest_route(confirmed + inferred, @storing, bundle)
  if soonest.hops.all(leg => leg.basis == :confirmed) { return soonest }

  // This takes a second search, since the first keeps only the soonest hop over each contact, and
  // a later one that's reached without predictions may arrive in the end at the same moment.
  if @route(bundle) is some(sure) and sure.arrival <= soonest.arrival { sure } else { soonest }
}

// Contacts that are already over are left out, since a network keeps them all.
fn candidates_for(bundle: Bundle, contacts: [Contact], basis: Basis) -> List<Candidate> {
  claim every candidate in result { candidate.basis == basis and contacts.has(candidate.contact) }
  claim every each in contacts {
    if each.end > bundle.created {
      any candidate in result { candidate.contact == each and candidate.basis == basis }
    }
  }

  contacts.filter(each => each.end > bundle.created).map(each => Candidate { contact: each, basis })
}
