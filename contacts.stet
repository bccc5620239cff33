// Predicts the contacts of a delay-tolerant network from a log of past ones, and plans routes for
// bundles. This file has every public call, each with the claims that are proved of it.
//
// An entry is one contact in the log. A pass is one or more entries of a pair that overlap, or have
// only dropouts between them. A prediction is a contact that's inferred from the passes.

pub module

must only panic explicitly

part contacts_terms     // What the terms in the claims mean.
part contacts_workings  // How patterns and predictions are put together.
part proofs/contacts

import ./caps { Caps }
import ./contact { are_apart, are_in_start_order, check_amounts }
import ./contact_csv { read_contacts }
import ./contact_table { ContactTable }
import ./forgotten { Forgotten }
import ./hop
import ./inference { is_no_better_than, is_within_history }
import ./pass
import ./periods
import ./routing { candidates_for, earliest_route, is_possible }

pub type Node = contact.Node
pub type Pair = contact.Pair
pub type Volume = contact.Volume
pub type Contact = contact.Contact
pub type ContactError = contact.ContactError
pub type ReadError = contact_csv.ReadError
pub type CapRecord = forgotten.CapRecord

pub type PassCount = periods.PassCount
pub type Percent = periods.Percent
pub type Dropout = pass.Dropout
pub type Steadiness = periods.Steadiness
pub type Pattern = periods.Pattern
pub type Inference = inference.Inference

pub type BundleSize = hop.BundleSize
pub type Bundle = hop.Bundle
pub type Basis = hop.Basis
pub type Hop = hop.Hop
pub type Route = routing.Route

// What's known of a network: the entries in its log, the caps of those that were forgotten, the
// future contacts that an operator has confirmed, the nodes that store bundles, and those that are
// ground stations.
pub type Network {
  observed: ContactTable,
  forgotten: Forgotten,
  confirmed: ContactTable,
  storing: Set<Node>,
  stations: Set<Node>,
}
  claim every pub method except [forget_ended_by, add_cap_record] {
    @forgotten_contacts() == (old self).forgotten_contacts()
  }

pub fn Network.new() -> Network {
  claim result.observed_contacts().is_empty() and result.confirmed_contacts().is_empty()
  claim result.storing_nodes().is_empty() and result.ground_stations().is_empty()
  claim result.forgotten_contacts().is_empty()

  Network {
    observed: ContactTable(),
    forgotten: Forgotten(),
    confirmed: ContactTable(),
    storing: Set(),
    stations: Set(),
  }
}

// --- The log ---

// Logs an entry. Entries may be logged in any order.
pub fn Network.observe(edit self, take seen: Contact) {
  claim @observed_contacts() == (old self).observed_contacts() + [old seen]
  claim @confirmed_contacts() == (old self).confirmed_contacts()
  claim @storing_nodes() == (old self).storing_nodes()
  claim @ground_stations() == (old self).ground_stations()

  @observed.add(seen)
}

// Logs each row of a CSV text as an entry. If a row is bad, none is logged.
pub fn Network.observe_csv(edit self, text: Str) fails ReadError {
  claim if fails { identical(self, old self) }
  claim if succeeds {
    @observed_contacts() == (old self).observed_contacts() + read_contacts(text)
  }

  claim @confirmed_contacts() == (old self).confirmed_contacts()
  claim @storing_nodes() == (old self).storing_nodes()
  claim @ground_stations() == (old self).ground_stations()

  for seen in read_contacts(text) { @observe(seen) }
}

// Returns the entries that are still in the log, in the order they were logged.
pub fn Network.observed_contacts(self) -> [Contact] { @observed.all() }

// --- Confirmed contacts ---

// Records a contact that an operator has confirmed.
pub fn Network.confirm(edit self, take promised: Contact) {
  claim @confirmed_contacts() == (old self).confirmed_contacts() + [old promised]
  claim @observed_contacts() == (old self).observed_contacts()
  claim @storing_nodes() == (old self).storing_nodes()
  claim @ground_stations() == (old self).ground_stations()

  @confirmed.add(promised)
}

// Confirms each row of a CSV text. If a row is bad, none is confirmed.
pub fn Network.confirm_csv(edit self, text: Str) fails ReadError {
  claim if fails { identical(self, old self) }
  claim if succeeds {
    @confirmed_contacts() == (old self).confirmed_contacts() + read_contacts(text)
  }

  claim @observed_contacts() == (old self).observed_contacts()
  claim @storing_nodes() == (old self).storing_nodes()
  claim @ground_stations() == (old self).ground_stations()

  for promised in read_contacts(text) { @confirm(promised) }
}

// Returns the confirmed contacts, in the order they were confirmed.
pub fn Network.confirmed_contacts(self) -> [Contact] { @confirmed.all() }

// --- Declarations ---

// Declares that a node stores bundles, in any amount and for any time. It needn't have any contacts
// yet, and declaring it again changes nothing.
pub fn Network.declare_storing(edit self, node: Str) fails ContactError {
  spec before = (old self).storing_nodes()

  claim fails == node.is_empty()
  claim @storing_nodes() == if fails or before.has(node) { before } else { before + [node] }
  claim @observed_contacts() == (old self).observed_contacts()
  claim @confirmed_contacts() == (old self).confirmed_contacts()
  claim @ground_stations() == (old self).ground_stations()

  if node.is_empty() { fail :unnamed_node }
  @storing.add(node)
}

// Returns the nodes that store bundles, in the order they were first declared.
pub fn Network.storing_nodes(self) -> List<Node> { @storing.keys() }

// Declares that a node is a ground station. It needn't have any contacts yet, and declaring it
// again changes nothing.
pub fn Network.declare_ground_station(edit self, node: Str) fails ContactError {
  spec before = (old self).ground_stations()

  claim fails == node.is_empty()
  claim @ground_stations() == if fails or before.has(node) { before } else { before + [node] }
  claim @observed_contacts() == (old self).observed_contacts()
  claim @confirmed_contacts() == (old self).confirmed_contacts()
  claim @storing_nodes() == (old self).storing_nodes()

  // It changes no route over confirmed contacts, and no pattern or prediction of another pair.
  claim every bundle: Bundle { @route(bundle) == (old self).route(bundle) }
  claim every steadiness: Steadiness {
    every pattern: Pattern {
      if pattern.pair.first != node and pattern.pair.second != node {
        @has_pattern(pattern, steadiness) == (old self).has_pattern(pattern, steadiness)
      }
    }
  }

  claim every options: Inference {
    every predicted: Contact {
      if predicted.pair.first != node and predicted.pair.second != node {
        @predicts(predicted, options) == (old self).predicts(predicted, options)
      }
    }
  }

  if node.is_empty() { fail :unnamed_node }
  @stations.add(node)
}

// Returns the ground stations, in the order they were first declared.
pub fn Network.ground_stations(self) -> List<Node> { @stations.keys() }

// --- Forgetting, and the records that it leaves ---

// Forgets each log entry that ended at or before this moment, and returns how many there were.
// They still count toward their pair's smallest volume and shortest duration.
pub fn Network.forget_ended_by(edit self, moment: Moment) -> Size {
  spec log = (old self).observed_contacts()

  claim terminates
  claim never panics
  claim @observed_contacts() == log.filter(seen => seen.end > moment)
  claim @forgotten_contacts()
    == (old self).forgotten_contacts() + log.filter(seen => seen.end <= moment)
  claim result == log.size - @observed_contacts().size
  claim if result == 0 { identical(self, old self) }
  claim @confirmed_contacts() == (old self).confirmed_contacts()
  claim @storing_nodes() == (old self).storing_nodes()
  claim @ground_stations() == (old self).ground_stations()
  claim every bundle: Bundle { @route(bundle) == (old self).route(bundle) }

  count = @observed.all().count(seen => seen.end <= moment)
  if count == 0 { return 0 }

  // A new table gives the old one's memory back, and lists pairs by their first remaining entry.
  var kept = ContactTable()
  for seen in @observed.all() {
    if seen.end <= moment { @forgotten.add_entry(seen) } else { kept.add(seen) }
  }

  @observed = kept
  count
}

// Returns a record for each pair that has had entries forgotten, or has been given one. Pairs come
// in the order they first got a record.
pub fn Network.cap_records(self) -> List<CapRecord> {
  claim every record: CapRecord {
    result.has(record)
      == record.describes(@forgotten_contacts().filter(seen => seen.pair == record.pair))
  }

  claim every j in 0..result.size {
    every i in 0..j { result[i].pair != result[j].pair }
  }

  @forgotten.records()
}

// Gives a pair a record, such as one that was saved before a restart. It counts as a forgotten
// entry of that volume and duration, so it never raises a cap.
pub fn Network.add_cap_record(edit self, a: Str, b: Str, volume: Int, duration: Duration)
    fails ContactError {
  claim fails == (a.is_empty() or b.is_empty() or a == b or volume < 0 or duration <= 0s)
  claim if fails { identical(self, old self) }
  claim if succeeds {
    @forgotten_contacts().last() is some(given)
      and @forgotten_contacts() == (old self).forgotten_contacts() + [given]
      and given.pair.connects(a, b)
      and given.volume == volume
      and given.end - given.start == duration
  }

  claim @observed_contacts() == (old self).observed_contacts()
  claim @confirmed_contacts() == (old self).confirmed_contacts()
  claim @storing_nodes() == (old self).storing_nodes()
  claim @ground_stations() == (old self).ground_stations()

  pair = Pair(a, b)
  check_amounts(volume, duration)
  @forgotten.add_record(pair, Caps { volume, duration })
}

// --- Patterns and predictions ---

// Returns the pairs whose passes repeat with a steady period, in the order of their first entries
// in the log. A pair with exactly one ground station has a pattern for each steady daily series
// that hasn't lapsed, earliest latest pass first.
pub fn Network.patterns(self, steadiness: Steadiness = Steadiness {}) -> List<Pattern> {
  claim terminates
  claim never panics
  claim every pattern: Pattern { result.has(pattern) == @has_pattern(pattern, steadiness) }
  claim every pair: Pair {
    if not @has_one_station(pair) {
      @is_steady_pair(pair, steadiness) == any pattern in result { pattern.pair == pair }
    }
  }

  @find_patterns(steadiness)
}

// Returns the predictions of every pattern, in the order they start. One that would overlap a
// confirmed contact of its pair is left out, since the operator knows better. So are two of a pair
// that would overlap each other.
pub restricted fn Network.inferred_contacts(
  self,
  options: Inference = Inference {},
) -> List<Contact> {
  weakens "These contacts are predictions, which nobody has confirmed and may not happen."
  claim terminates
  claim never panics
  claim every predicted: Contact { result.has(predicted) == @predicts(predicted, options) }
  claim every predicted in result { is_within_history(predicted, @observed_contacts()) }
  claim every predicted in result { is_no_better_than(predicted, @forgotten_contacts()) }
  claim every predicted in result {
    every promised in @confirmed_contacts() { not predicted.overlaps(promised) }
  }

  claim are_in_start_order(result) and are_apart(result)

  @infer(options)
}

// --- Routes ---

// Returns the route over confirmed contacts on which the bundle arrives soonest, or none if there
// isn't one. It reserves nothing, so two bundles may be given the same part of a contact.
pub fn Network.route(self, bundle: Bundle) -> Route? {
  claim terminates
  claim never panics
  claim if result is some(route) {
    route.is_in_time_order(bundle, @storing_nodes()) and route.delivers(bundle)
  }

  claim if result is some(route) { route.never_returns_to(@storing_nodes()) }
  claim if result is some(route) {
    every leg in route.hops {
      leg.basis == :confirmed and @confirmed_contacts().has(leg.contact)
    }
  }

  claim every other: Route {
    if other.is_in_time_order(bundle, @storing_nodes())
        and other.delivers(bundle)
        and @is_confirmed(other) {
      result is some(route) and route.arrival <= other.arrival
    }
  }

  earliest_route(candidates_for(bundle, @confirmed_contacts(), :confirmed), @storing, bundle)
}

// Like route, but may also use what inferred_contacts returns. Each hop says which kind it's on.
// If confirmed contacts alone arrive as soon, the route has no inferred hop.
pub restricted fn Network.route_with_inferred(
  self,
  bundle: Bundle,
  options: Inference = Inference {},
) -> Route? {
  weakens "The route may rely on predictions, which nobody has confirmed and may not happen."
  claim terminates
  claim never panics
  claim if result is some(route) {
    route.is_in_time_order(bundle, @storing_nodes()) and route.delivers(bundle)
  }

  claim if result is some(route) { route.never_returns_to(@storing_nodes()) }
  claim if result is some(route) {
    every leg in route.hops {
      match leg.basis {
        :confirmed => @confirmed_contacts().has(leg.contact)
        :inferred => is_within_history(leg.contact, @observed_contacts())
          and is_no_better_than(leg.contact, @forgotten_contacts())
      }
    }
  }

  claim if result is some(route) { @is_expected(route, options) }
  claim every other: Route {
    if other.is_in_time_order(bundle, @storing_nodes())
        and other.delivers(bundle)
        and @is_expected(other, options) {
      result is some(route) and route.arrival <= other.arrival
    }
  }

  // A prediction is only used if confirmed contacts alone would arrive later, or not at all.
  claim every other: Route {
    if other.is_in_time_order(bundle, @storing_nodes())
        and other.delivers(bundle)
        and @is_confirmed(other) {
      result is some(route) and (@is_confirmed(route) or route.arrival < other.arrival)
    }
  }

  confirmed = candidates_for(bundle, @confirmed_contacts(), :confirmed)
  inferred = candidates_for(bundle, @infer(options), :inferred)
  prove every other: Route {
    if other.is_in_time_order(bundle, @storing_nodes())
        and other.delivers(bundle)
        and @is_expected(other, options) {
      is_possible(other, confirmed + inferred, @storing, bundle)
    }
  }

  soonest = try earliest_route(confirmed + inferred, @storing, bundle)
  if soonest.hops.all(leg => leg.basis == :confirmed) { return soonest }

  // This takes a second search, since the first keeps only the soonest hop over each contact, and
  // a later one that's reached without predictions may arrive in the end at the same moment.
  if @route(bundle) is some(sure) and sure.arrival <= soonest.arrival { sure } else { soonest }
}
