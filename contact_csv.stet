// Reads contacts from CSV, with the columns node_a, node_b, start, end and bytes.

import csv
import time
import ./contact { Contact }

pub data ReadError { line: Int, reason: Text }

ReadError is Shown {
  fn text(self) -> Text { "line {@line}: {@reason}" }
}

const columns: List<Text> = ["node_a", "node_b", "start", "end", "bytes"]

// A bad row fails the whole text. If it were skipped, and was its pair's smallest contact, the
// predictions would promise too much.
pub fn read_contacts(text: Str) -> List<Contact> fails ReadError {
  var reader = csv.named_reader(text, ',') catch e { fail malformed(e) }
  reader.rename_columns(name => name.trim()) catch e { fail malformed(e) }
  if columns.first_where(column => not reader.names.has(column)) is some(missing) {
    fail ReadError { line: reader.line, reason: "there's no column named {missing}" }
  }

  var contacts = List<Contact>()
  while reader.next() catch e { fail malformed(e) } { contacts.push(read_row(reader)) }
  contacts
}

fn malformed(error: csv.ParseError) -> ReadError {
  ReadError { line: error.line, reason: "{error.kind.message()}" }
}

fn read_row(reader: csv.Reader) -> Contact fails ReadError {
  start = read_time(reader, "start")
  end = read_time(reader, "end")
  volume = cell(reader, "bytes").to_int()
    else fail ReadError { line: reader.line, reason: "bytes isn't a whole number of 64 bits" }

  Contact(cell(reader, "node_a"), cell(reader, "node_b"), start, end, volume) catch e {
    fail ReadError { line: reader.line, reason: e.message }
  }
}

fn read_time(reader: csv.Reader, column: Str) -> Moment fails ReadError {
  time.parse(cell(reader, column))
    else fail ReadError { line: reader.line, reason: "{column} isn't an RFC 3339 time" }
}

fn cell(reader: csv.Reader, column: Str) -> Str {
  (reader.get(column) else panic("the header was checked, and every row is as wide")).trim()
}
