// In CSV, a lone " opens a cell that runs on to the next one, over any rows between them.

import contacts { Network, ReadError }
import csv
import random
import ./setup { at }

// Returns six entries that are 95 minutes apart, with these notes on the first two. The second has
// only 500,000 bytes.
fn log_with_notes(first_note: Str, second_note: Str) -> Text {
  var text = "node_a,node_b,start,end,bytes,note\n"
  for n, note in [first_note, second_note, "", "", "", ""] {
    start = at("00:00") + 95m * n
    text.add("north,sat,{start},{start + 10m},{if n == 1 { 500_000 } else { 6_000_000 }},{note}\n")
  }

  text
}

fn expect_refusal(text: Str) {
  var network = Network()
  expect network.observe_csv(text) fails ReadError { line: 2, .. }
  expect network.confirm_csv(text) fails ReadError { line: 2, .. }
  expect network.observed_contacts().is_empty() and network.confirmed_contacts().is_empty()
}

test "two ditto marks don't hide a row" { expect_refusal(log_with_notes("\"", "\"")) }

test "a note is refused just if it has both a line break and as many commas as the header" {
  line_break = each("\n", "\r\n", "\r")
  expect_refusal(log_with_notes("\"a,b,c{line_break}d,e,f,g\"", ""))
  expect_refusal(log_with_notes("\",,,,,,{line_break}\"", ""))

  var network = Network()
  network.observe_csv(log_with_notes(each("\"a,b,c{line_break}d,e,f\"", "\"a,b,c,d,e,f\""), ""))
  expect network.observed_contacts().size == 6
  expect network.inferred_contacts()[0].volume == 500_000
}

// What somebody who doesn't know CSV's rules might type in a note column.
const typed_notes: List<Text> = ["\"", "\"", "\"ok", "ok\"", "\"\"", "\"a,\nb\"", "rain", "", ""]

test "whatever is typed in the notes, a text is refused or has all of its rows read" {
  line_break = each("\n", "\r\n", "\n\n")
  var rng = random.new(1), accepted = 0, refused = 0
  for _ in 0..3000 {
    places = List.filled_by(1 + rng.below(2), _ => rng.below(6))
    row_count = 1 + rng.below(3)
    var lines: List<List<Text>> = [["node_a", "node_b", "start", "end", "bytes"]]
    for n in 0..row_count {
      lines.push(["north", "sat", "1970-01-01T00:00:00Z", "1970-01-01T00:10:00Z", "{n}"])
    }

    // The header's cells are as likely to be odd as any others.
    for edit cells in lines {
      for place in places {
        cells.insert(place, typed_notes[rng.below(typed_notes.size)])
      }
    }

    text = lines.map(cells => cells.join(",")).join(line_break)
    var network = Network()
    network.observe_csv(text) catch _ {
      refused += 1
      continue
    }

    // The next test has the one case that the rule on commas lets through.
    if csv.rows(text, ',')[0].size > lines[0].size { continue }
    expect network.observed_contacts().map(seen => seen.volume) == List.filled_by(row_count, n => n)
    accepted += 1
  }

  expect accepted >= 100 and refused >= 100
}

test "a header's quote that closes in an earlier column makes a wider header, which is accepted" {
  var network = Network()
  network.observe_csv(
    "note,node_a,node_b,start,end,bytes,\"\n"
      + "\",north,sat,1970-01-01T00:00:00Z,1970-01-01T00:10:00Z,500,\n"
  )

  expect network.observed_contacts().is_empty()
}
