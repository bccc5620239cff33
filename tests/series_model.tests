// Compares a ground station's patterns and predictions with a slow model. Times are microseconds,
// and most lie within one or two of a quarter hour, so that logs reach the ties and the rounding.

import contacts { Bundle, Contact, Inference, Pair, Pattern, Steadiness }
import random
import ./setup { at_micros, network_of }

const quarter = 900_000_000
const hour = 4 * quarter

data Span { start: Int, end: Int }

fn Span.middle(self) -> Int { (@start + @end).floor_div(2) }

fn passes_in(log: [Contact], longest_dropout: Int) -> List<Span> {
  var passes = List<Span>()
  for seen in log {
    entry = Span { start: seen.start.micros(), end: seen.end.micros() }
    joined = [entry] + passes.filter(pass => {
      pass.start - entry.end <= longest_dropout and entry.start - pass.end <= longest_dropout
    })

    passes.retain(pass => not joined.has(pass))
    start = joined.map(pass => pass.start).sorted()[0]
    passes.push(Span { start, end: joined.map(pass => pass.end).sorted()[joined.size - 1] })
  }

  passes.sorted_by(pass => pass.start)
}

fn forerunner(pass: Span, passes: [Span]) -> Span? {
  wanted = pass.middle() - 23 * hour - 3 * quarter
  near = passes.filter(other => (other.middle() - wanted).abs() <= hour)
  near.sorted_by(other => ((other.middle() - wanted).abs(), other.start)).first()
}

// Returns the gaps of the steady run that ends at this pass, latest first.
fn steady_gaps(latest: Span, passes: [Span], tolerance_percent: Int) -> List<Int> {
  var gaps = List<Int>(), pass = latest
  while forerunner(pass, passes) is some(earlier) {
    gaps.push(pass.middle() - earlier.middle())
    pass = earlier
  }

  while gaps.any(a => gaps.any(b => (a - b) * 100 > tolerance_percent * b)) { _ = gaps.pop() }
  gaps
}

type Expected {
  patterns: List<Pattern> = [],
  predictions: List<Contact> = [],
  lapsed: Int = 0,
  overlapping: Int = 0,
  replaced: Int = 0,
}

// Forgotten entries count for a prediction's length and volume, and for nothing else.
fn model(
  log: [Contact],
  confirmed: [Contact],
  options: Inference,
  forgotten: [Contact] = [],
) -> Expected {
  if log.is_empty() { return Expected {} }

  passes = passes_in(log, options.steadiness.longest_dropout.micros())
  length = (log + forgotten).map(seen => seen.duration().micros()).sorted()[0]
  volume = (log + forgotten).map(seen => seen.volume).sorted()[0]
  forerunners = passes.filter_map(pass => forerunner(pass, passes))

  var expected = Expected {}, starts = List<Int>()
  for latest in passes.filter(pass => not forerunners.has(pass)) {
    gaps = steady_gaps(latest, passes, options.steadiness.tolerance_percent)
    if gaps.size + 1 < options.steadiness.min_passes { continue }

    period = gaps.first_items(24).sum() / gaps.first_items(24).size
    if passes.any(pass => latest.middle() + period - length / 2 < pass.end) {
      expected.lapsed += 1
      continue
    }

    expected.patterns.push(Pattern {
      pair: log[0].pair,
      period: period * 1us,
      passes: gaps.size + 1,
      last_start: at_micros(latest.start),
    })

    for n in 1..=options.days_ahead { starts.push(latest.middle() + n * period - length / 2) }
  }

  for start in starts.sorted() {
    end = start + length
    if starts.count(other => other < end and start < other + length) > 1 {
      expected.overlapping += 1
    } else if confirmed.any(one => one.start < at_micros(end) and at_micros(start) < one.end) {
      expected.replaced += 1
    } else {
      expected.predictions.push(Contact("north", "sat", at_micros(start), at_micros(end), volume))
    }
  }

  expected
}

fn entry_at(edit rng: random.Rng, quarters: Int, wobble: Int) -> Contact {
  start = quarters * quarter + rng.below(wobble)
  length = (if rng.below(10) == 0 { 2 } else { 1 }) * quarter + rng.below(wobble)
  Contact("north", "sat", at_micros(start), at_micros(start + length), 1 + rng.below(1000))
}

// Returns a few series that drift across each other, with stray and missing passes, shuffled. It
// begins before 1970, and the last day may be cut short.
fn drifting_log(edit rng: random.Rng, days: Int, wobble: Int) -> List<Contact> {
  var log = List<Contact>()
  for _ in 0..1 + rng.below(4) {
    period = 91 + rng.below(9)
    var start = -200 + rng.below(20)
    for day in 0..days - rng.below(2) {
      if day == 0 or rng.below(10 * days) > 0 { log.push(entry_at(edit rng, start, wobble)) }
      if rng.below(3 * days) == 0 {
        stray = start + rng.below(9) - 4
        log.push(entry_at(edit rng, stray, wobble))
      }

      start += if rng.below(2 * days) == 0 { period + rng.below(5) - 2 } else { period }
    }
  }

  rng.shuffle(edit log)
  log
}

test "a station's patterns and predictions match the model for any options" {
  longest_dropout = each(0s, 1us, 15m)
  var rng = random.new(1), predicted = 0, lapsed = 0, overlapping = 0, replaced = 0
  for _ in 0..5000 {
    wobble = 1 + rng.below(3)
    log = drifting_log(edit rng, 5, wobble)
    var confirmed = List<Contact>()
    for _ in 0..rng.below(6) {
      start = 270 + rng.below(30)
      confirmed.push(entry_at(edit rng, start, wobble))
    }

    tolerance_percent = [0, 1, 2, 4, 100][rng.below(5)]
    steadiness = Steadiness { min_passes: 3 + rng.below(2), tolerance_percent, longest_dropout }
    options = Inference { steadiness, passes_ahead: rng.below(3), days_ahead: rng.below(8) }

    station = if rng.below(2) == 0 { "north" } else { "sat" }
    network = network_of(log, confirmed, stations: [station])
    expected = model(log, confirmed, options)
    expect network.patterns(steadiness) == expected.patterns
    expect network.inferred_contacts(options) == expected.predictions

    predicted += expected.predictions.size
    lapsed += expected.lapsed
    overlapping += expected.overlapping
    replaced += expected.replaced
  }

  expect predicted >= 2000 and lapsed >= 100 and overlapping >= 100 and replaced >= 100
}

test "a station's patterns and predictions match the model for runs on either side of 24 gaps" {
  var rng = random.new(1), long_runs = 0, short_runs = 0
  for _ in 0..150 {
    days = 20 + rng.below(20)
    log = drifting_log(edit rng, days, 1000)
    options = Inference { steadiness: Steadiness { tolerance_percent: 6 } }
    network = network_of(log, stations: ["north"])
    expected = model(log, [], options)
    expect network.patterns(options.steadiness) == expected.patterns
    expect network.inferred_contacts(options) == expected.predictions

    long_runs += expected.patterns.count(pattern => pattern.passes > 25)
    short_runs += expected.patterns.count(pattern => pattern.passes <= 25)
  }

  expect long_runs >= 30 and short_runs >= 30
}

test "declaring a station changes no confirmed route, and nothing about a pair without it" {
  var rng = random.new(1), routes = 0, predicted = 0
  others: List<Pair> = [Pair("relay", "sat"), Pair("sat", "south")]
  for _ in 0..200 {
    var log = List<Contact>()
    for pair in others + [Pair("north", "sat")] {
      log += drifting_log(edit rng, 5, 2).map(seen => Contact { ..seen, pair })
    }

    before = network_of(log, log, stations: ["south"])
    after = network_of(log, log, stations: ["south", "north"])
    bundle = Bundle { source: "north", destination: "south", created: at_micros(0), size: 1 }
    expect after.route(bundle) == before.route(bundle)
    expect after.patterns().filter(one => others.has(one.pair))
      == before.patterns().filter(one => others.has(one.pair))

    kept = before.inferred_contacts().filter(one => others.has(one.pair))
    expect after.inferred_contacts().filter(one => others.has(one.pair)) == kept
    if before.route(bundle) is not none { routes += 1 }
    predicted += kept.size
  }

  expect routes >= 20 and predicted >= 200
}

test "a station's patterns and predictions match the model as entries are forgotten" {
  var rng = random.new(1), predicted = 0, capped = 0
  options = Inference { steadiness: Steadiness { min_passes: 3 } }
  for _ in 0..500 {
    brief = Contact(
      "north",
      "sat",
      at_micros(-30 * hour),
      at_micros(-30 * hour + 1 + rng.below(hour)),
      500,
    )
    whole = [brief] + drifting_log(edit rng, 6, 3)
    var network = network_of(whole, stations: ["north"])
    for day in -2..2 {
      until = at_micros((day * 96 + rng.below(96)) * quarter + rng.below(3))
      _ = network.forget_ended_by(until)
      log = whole.filter(seen => seen.end > until)
      expect network.observed_contacts() == log

      expected = model(log, [], options, whole.filter(seen => seen.end <= until))
      expect network.patterns(options.steadiness) == expected.patterns
      expect network.inferred_contacts(options) == expected.predictions
      predicted += expected.predictions.size
      if expected.predictions != model(log, [], options).predictions { capped += 1 }
    }
  }

  expect predicted >= 1000 and capped >= 100
}

test "five days of log keep a station's series, and 26 keep its predictions" {
  var rng = random.new(1), series = 0
  for _ in 0..100 {
    log = drifting_log(edit rng, 35, 1000)
    last_end = log.map(seen => seen.end).sorted()[log.size - 1]
    var network = network_of(log, stations: ["north"])
    (patterns, predictions) = (network.patterns(), network.inferred_contacts())

    expect network.forget_ended_by(last_end - 26 * 24h) > 0
    expect network.inferred_contacts() == predictions
    expect network.forget_ended_by(last_end - 5 * 24h) > 0
    expect network.patterns().map(one => one.last_start) == patterns.map(one => one.last_start)
    series += patterns.size
  }

  expect series >= 50
}
