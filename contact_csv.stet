// Reads contacts from CSV, with the columns node_a, node_b, start, end and bytes.

import csv
import time
import ./contact { Contact }

pub data ReadError { line: Int, reason: Text }

ReadError is Shown {
  fn text(self) -> Text { "line {@line}: {@reason}" }
}

const columns: List<Text> = ["node_a", "node_b", "start", "end", "bytes"]
const line_breaks = ascii_set("\r\n")

// A bad row fails the whole text. If it were skipped, and was its pair's smallest contact, the
// predictions would promise too much.
pub fn read_contacts(text: Str) -> List<Contact> fails ReadError {
  var reader = csv.reader(text, ',')
  names = read_header(edit reader)
  var contacts = List<Contact>()
  while next_row(edit reader) { contacts.push(read_row(reader, names)) }
  contacts
}

// Returns the columns' names. csv.named_reader would refuse any name that's repeated, but that
// only matters for a column that we read.
fn read_header(edit reader: csv.Reader) -> List<Text> fails ReadError {
  names: List<Text> = if next_row(edit reader) { reader.row.map(name => name.trim()) } else { [] }
  for column in columns {
    match names.count(name => name == column) {
      0 => fail ReadError { line: reader.line, reason: "there's no column named {column}" }
      1 => {}
      else => fail malformed(reader.line, :duplicate_column)
    }
  }

  refuse_hidden_rows(reader)
  names
}

// A stray quote, such as a ditto mark, opens a cell that runs on to the next one. If the row is
// still as wide as the header, that cell has swallowed a line break and a whole row's commas.
fn refuse_hidden_rows(reader: csv.Reader) fails ReadError {
  commas = reader.row.size - 1
  if reader.row.any(text => text.find_in(line_breaks) is not none and text.count(",") >= commas) {
    fail ReadError { line: reader.line, reason: "a quoted cell may be hiding another row" }
  }
}

fn next_row(edit reader: csv.Reader) -> Bool fails ReadError {
  reader.next() catch e { fail malformed(e.line, e.kind) }
}

fn malformed(line: Int, kind: csv.ErrorKind) -> ReadError {
  ReadError { line, reason: "{kind.message()}" }
}

fn read_row(reader: csv.Reader, names: [Text]) -> Contact fails ReadError {
  // A stray comma, as in 5,000, would put a cell under the wrong name.
  if reader.row.size != names.size { fail malformed(reader.line, :wrong_cell_count) }
  refuse_hidden_rows(reader)

  start = read_time(reader, names, "start")
  end = read_time(reader, names, "end")
  volume = cell(reader, names, "bytes").to_int()
    else fail ReadError { line: reader.line, reason: "bytes isn't a whole number of 64 bits" }

  (a, b) = (cell(reader, names, "node_a"), cell(reader, names, "node_b"))
  Contact(a, b, start, end, volume) catch e {
    fail ReadError { line: reader.line, reason: e.message }
  }
}

fn read_time(reader: csv.Reader, names: [Text], column: Str) -> Moment fails ReadError {
  time.parse(cell(reader, names, column))
    else fail ReadError { line: reader.line, reason: "{column} isn't an RFC 3339 time" }
}

fn cell(reader: csv.Reader, names: [Text], column: Str) -> Str {
  at = names.find_where(name => name == column) else panic("the header has every needed column")
  (reader.row.get(at) else panic("the row is as wide as the header")).trim()
}
