// Predicts ground stations' passes from long and crowded logs, to catch work that's quadratic.
import contacts { Bundle, Contact, Dropout, Inference, Network, Steadiness }

const day = 24h

fn log_pass(edit network: Network, station: Str, start: Duration, length: Duration) {
  opens = Moment.epoch() + start
  network.observe(Contact(station, "sat", opens, opens + length, 1000))
}

fn expect_series(network: Network, count: Int, days_ahead: Size = 3, dropout: Dropout = 10s) {
  steadiness = Steadiness { longest_dropout: dropout }
  if network.patterns(steadiness).size != count { panic("the patterns are wrong") }
  if network.inferred_contacts(Inference { steadiness, days_ahead }).size != count * days_ahead {
    panic("the predictions are wrong")
  }
}

// Each of 100 stations sees six passes a day for a year.
fn a_year_of_stations() {
  station_count = 100
  var network = Network()
  for station in 0..station_count {
    network.declare_ground_station("n{station}")
    for n in reverse 0..365 * 6 {
      log_pass(edit network, "n{station}", (day - 6m) * (n / 6) + 96m * (n % 6), 10m)
    }
  }

  expect_series(network, station_count * 6)

  network.declare_storing("sat")
  bundle = Bundle { source: "n0", destination: "n1", created: Moment.epoch(), size: 1 }
  if network.route_with_inferred(bundle) is none { panic("both stations are predicted") }
}

// One station has a pass every 150 s for a year, and wants the next year's.
fn a_crowded_year() {
  var network = Network()
  network.declare_ground_station("north")
  for n in 0..365 * 576 { log_pass(edit network, "north", 150s * n, 1m) }
  expect_series(network, 570, days_ahead: 365)
}

// The last day has 200,000 series, which all share one pass on each of the earlier days.
fn a_year_with_a_crowded_end() {
  series_count = 200_000
  var network = Network()
  network.declare_ground_station("north")
  for n in 1..365 { log_pass(edit network, "north", -day * n, 1ms) }
  for n in 0..series_count { log_pass(edit network, "north", 5ms * n, 1ms) }
  expect_series(network, series_count, days_ahead: 1, dropout: 0s)

  // By default, the breaks between them are dropouts.
  expect_series(network, 1)
}

// On each of 100,000 days, a stray pass ends a series that runs all the way back to the first.
fn many_lapsed_series() {
  var network = Network()
  network.declare_ground_station("north")
  for n in 0..100_000 {
    log_pass(edit network, "north", day * n, 1m)
    log_pass(edit network, "north", day * n - 5m, 1m)
  }

  expect_series(network, 2)
}

fn main() {
  a_year_of_stations()
  a_crowded_year()
  a_year_with_a_crowded_end()
  many_lapsed_series()
}
