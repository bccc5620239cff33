// Compares predictions with a slow model, on logs that mix steady passes with stray entries.

import contacts { Contact, Inference, Network, Pair, Pattern, Steadiness }
import random

type Jitter = Int where 0 <= it <= 3
type Length = Int where 1 <= it <= 60
type Second = Int where 0 <= it <= 700

// Every entry is between "sat" and either "ground" or "relay".
type Entry { is_relay: Bool, start: Second, length: Length, volume: u8 }

fn contact_for(is_relay: Bool, start: Moment, length: Int, volume: Int) -> Contact {
  Contact(if is_relay { "relay" } else { "ground" }, "sat", start, start + length * 1s, volume)
}

// Returns when each pass of the pair's steady run started, or nothing if it has no such run.
fn steady_run(own: [Entry], steadiness: Steadiness) -> List<Int> {
  var starts = List<Int>()
  for second in 0..=(own.map(entry => entry.start).max() else 0) {
    continues = own.any(entry => {
      entry.start < second
        and (second - entry.start - entry.length) * 1s <= steadiness.longest_dropout
    })

    if own.any(entry => entry.start == second) and not continues { starts.push(second) }
  }

  while starts.size >= steadiness.min_passes {
    gaps = List.filled_by(starts.size - 1, at => starts[at + 1] - starts[at])
    if gaps.all(a => gaps.all(b => (a - b) * 100 <= steadiness.tolerance_percent * b)) {
      return starts
    }

    _ = starts.remove(0)
  }

  []
}

fn model_pattern(log: [Entry], is_relay: Bool, steadiness: Steadiness) -> Pattern? {
  starts = steady_run(log.filter(entry => entry.is_relay == is_relay), steadiness)
  last = try starts.last()
  gaps = List.filled_by(starts.size - 1, at => starts[at + 1] - starts[at]).last_items(24)
  Pattern {
    pair: Pair(if is_relay { "relay" } else { "ground" }, "sat") catch e { panic("{e}") },
    period: gaps.sum() * 1s / gaps.size,
    passes: starts.size,
    last_start: Moment.from_seconds(last),
  }
}

// Forgotten entries count for a prediction's length and volume, and for nothing else.
fn model(
  log: [Entry],
  is_relay: Bool,
  options: Inference,
  forgotten: [Entry] = [],
) -> List<Contact> {
  pattern = model_pattern(log, is_relay, options.steadiness) else return []
  own = log.filter(entry => entry.is_relay == is_relay)
  ever = own + forgotten.filter(entry => entry.is_relay == is_relay)
  length = ever.map(entry => Int(entry.length)).sorted()[0]
  volume = ever.map(entry => entry.volume).sorted()[0]
  List
    .filled_by(options.passes_ahead, n => pattern.last_start + pattern.period * (n + 1))
    .map(start => contact_for(is_relay, start, length, volume))
    .filter(next => own.all(entry => next.start >= Moment.from_seconds(entry.start + entry.length)))
}

fn Entry.contact(self) -> Contact {
  contact_for(@is_relay, Moment.from_seconds(@start), @length, @volume)
}

test "predictions match the model" (regular: [(Jitter, Length, u8); 6], strays: [Entry?; 3]) {
  var log = strays.filter_map(stray => stray)
  for n, (jitter, length, volume) in regular {
    log.push(Entry { is_relay: false, start: 600 - n * 100 + jitter, length, volume })
  }

  var network = Network()
  for entry in log { network.observe(entry.contact()) }

  steadiness = Steadiness { min_passes: 4, tolerance_percent: 2 }
  options = Inference { steadiness, passes_ahead: 3 }
  expected = model(log, false, options) + model(log, true, options)
  expect network.inferred_contacts(Inference { passes_ahead: 3 }) == expected
}

test "patterns and predictions match the model for runs on either side of 24 gaps" {
  longest_dropout = each(0s, 4s)
  var rng = random.new(1), long_runs = 0, short_runs = 0
  for _ in 0..200 {
    var log = List<Entry>(), start = 0
    for _ in 0..20 + rng.below(20) {
      log.push(Entry { is_relay: false, start, length: 1 + rng.below(5), volume: 100 })
      start += if rng.below(50) == 0 { 16 } else { 10 + rng.below(3) }
    }

    var network = Network()
    for entry in log { network.observe(entry.contact()) }

    steadiness = Steadiness {
      min_passes: 3 + rng.below(28),
      tolerance_percent: 20,
      longest_dropout,
    }

    options = Inference { steadiness, passes_ahead: 2 }
    pattern = model_pattern(log, false, steadiness)
    expect network.patterns(steadiness).first() == pattern
    expect network.inferred_contacts(options) == model(log, false, options)

    passes = pattern?.passes else continue
    if passes > 25 { long_runs += 1 } else { short_runs += 1 }
  }

  expect long_runs >= 30 and short_runs >= 30
}

// Returns both pairs' entries, shuffled. They're only seconds apart, so that they often touch, and
// their gaps often differ by exactly the tolerance.
fn crowded_log(edit rng: random.Rng) -> List<Entry> {
  var log = List<Entry>()
  for is_relay in [false, true] {
    period = 4 + rng.below(2)
    var start = rng.below(3)
    for _ in 0..2 + rng.below(6) {
      length = 1 + rng.below(if rng.below(6) == 0 { 10 } else { 3 })
      log.push(Entry { is_relay, start, length, volume: u8(rng.below(9)) })
      start += if rng.below(4) == 0 { rng.below(period + 3) } else { period }
    }
  }

  rng.shuffle(edit log)
  log
}

fn clashes(a: Contact, b: Contact) -> Bool {
  a.pair == b.pair and not (a.end <= b.start or b.end <= a.start)
}

test "patterns and predictions match the model for any options, beside confirmed contacts" {
  longest_dropout = each(0s, 1s - 1us, 1s)
  var rng = random.new(1), predicted = 0, replaced = 0
  for _ in 0..3000 {
    log = crowded_log(edit rng)
    var network = Network()
    for entry in log { network.observe(entry.contact()) }
    for _ in 0..rng.below(3) {
      start = Moment.from_seconds(15 + rng.below(30))
      network.confirm(contact_for(rng.below(2) == 0, start, 1 + rng.below(5), 100))
    }

    tolerance_percent = [0, 19, 20, 24, 25, 50, 100][rng.below(7)]
    steadiness = Steadiness { min_passes: 3 + rng.below(3), tolerance_percent, longest_dropout }
    options = Inference { steadiness, passes_ahead: rng.below(5) }

    // Pairs come in the order they were first logged, and so do predictions that start together.
    pairs = [log[0].is_relay, not log[0].is_relay]
    patterns = pairs.filter_map(is_relay => model_pattern(log, is_relay, steadiness))
    expect network.patterns(steadiness) == patterns

    due = pairs.flat_map(is_relay => model(log, is_relay, options)).sorted_by(next => next.start)
    kept = due.filter(next => not network.confirmed_contacts().any(one => clashes(one, next)))
    expect network.inferred_contacts(options) == kept
    predicted += kept.size
    replaced += due.size - kept.size
  }

  expect predicted >= 1000 and replaced >= 100
}

test "the log, patterns and predictions match the model as entries are logged and forgotten" {
  var rng = random.new(1), predicted = 0, capped = 0
  steadiness = Steadiness { min_passes: 3, tolerance_percent: 25, longest_dropout: each(0s, 1s) }
  options = Inference { steadiness, passes_ahead: 2 }
  for _ in 0..500 {
    var network = Network(), log = List<Entry>(), forgotten = List<Entry>()
    for _ in 0..3 {
      for entry in crowded_log(edit rng) {
        network.observe(entry.contact())
        log.push(entry)
      }

      second = rng.below(40)
      ended = log.filter(entry => entry.start + entry.length <= second)
      log.retain(entry => not ended.has(entry))
      forgotten += ended
      expect network.forget_ended_by(Moment.from_seconds(second)) == ended.size
      expect network.observed_contacts() == log.map(entry => entry.contact())

      first = log.first() else continue
      pairs = [first.is_relay, not first.is_relay]
      expect network.patterns(steadiness)
        == pairs.filter_map(is_relay => model_pattern(log, is_relay, steadiness))

      due = pairs.flat_map(is_relay => model(log, is_relay, options, forgotten))
      expect network.inferred_contacts(options) == due.sorted_by(next => next.start)
      predicted += due.size
      if due != pairs.flat_map(is_relay => model(log, is_relay, options)) { capped += 1 }
    }
  }

  expect predicted >= 300 and capped >= 50
}

test "keeping a pair's latest 25 passes keeps its predictions" {
  var rng = random.new(1), network = Network(), starts: List<Int> = [0]
  for _ in 0..60 { starts.push(starts[starts.size - 1] + 1000 + rng.below(20)) }
  for start in starts {
    network.observe(
      contact_for(false, Moment.from_seconds(start), 1 + rng.below(60), rng.below(99))
    )
  }

  before = network.inferred_contacts()
  expect network.forget_ended_by(Moment.from_seconds(starts[starts.size - 25])) == starts.size - 25
  expect network.inferred_contacts() == before and before.size == 48
}
