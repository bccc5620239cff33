// In CSV, a lone " opens a cell that runs on to the next one, over any rows between them.

import contacts { Network, ReadError }
import time

// Returns six passes that are 95 minutes apart, with these notes on the first two. The second has
// only 500,000 bytes.
fn log_with_notes(first_note: Str, second_note: Str) -> Text {
  midnight = time.parse("2027-01-07T00:00:00Z") else panic("that's a valid time")
  var text = "node_a,node_b,start,end,bytes,note\n"
  for n, note in [first_note, second_note, "", "", "", ""] {
    start = midnight + 95m * n
    text.add("north,sat,{start},{start + 10m},{if n == 1 { 500_000 } else { 6_000_000 }},{note}\n")
  }

  text
}

fn expect_refusal(text: Str) {
  var network = Network()
  expect network.observe_csv(text) fails ReadError { line: 2, .. }
  expect network.confirm_csv(text) fails ReadError { line: 2, .. }
  expect network.observed_contacts().is_empty() and network.confirmed_contacts().is_empty()
}

test "two ditto marks don't hide a row" { expect_refusal(log_with_notes("\"", "\"")) }
