import random
import ./contact { Pair, Volume }
import ./helpers { contact_between }

const header = "node_a,node_b,start,end,bytes\n"
const good_row = "ground,sat,1970-01-01T00:00:10Z,1970-01-01T00:01:00Z,500\n"

test "each row is a contact" {
  expect read_contacts(header) == []
  expect read_contacts("{header}{good_row}") == [contact_between("ground", "sat", 10, 60, 500)]
}

test "columns are found by name, and spaces, offsets and other columns are allowed" {
  text = "bytes, note, end, start, node_b, node_a\r\n"
    + "7,\"rain, heavy\", 1970-01-01T01:01:00+01:00, 1970-01-01T00:00:10Z, ground , sat\r\n"
  expect read_contacts(text) == [contact_between("ground", "sat", 10, 60, 7)]
}

fn complaint(text: Str) -> Text {
  _ = read_contacts(text) catch e { return "{e}" }
  "none"
}

test "a missing column is refused, even with no rows" {
  expect complaint("node_a,node_b,start,end\n") == "line 1: there's no column named bytes"
  expect complaint("") == "line 1: there's no column named node_a"
}

test "a bad row is refused with its line and the reason" {
  early = "1970-01-01T00:00:00Z"
  late = "1970-01-01T00:01:00Z"
  (row, reason) = each(
    ("a,b,noon,{late},1", "start isn't an RFC 3339 time"),
    ("a,b,{early},,1", "end isn't an RFC 3339 time"),
    ("a,b,{early},{late},1.5", "bytes isn't a whole number of 64 bits"),
    ("a,b,{early},{late},9223372036854775808", "bytes isn't a whole number of 64 bits"),
    ("a,b,{early},{late},-1", "a contact's volume can't be negative"),
    ("a,b,{late},{early},1", "a contact has to end after it starts"),
    ("a, a,{early},{late},1", "a contact needs two different nodes"),
    (" ,b,{early},{late},1", "a node has no name"),
  )

  expect complaint("{header}{good_row}{row}\n") == "line 3: {reason}"
}

test "a row with several faults is refused for its times, its bytes, and then as a contact" {
  (early, late) = ("2027-01-07T00:00:00Z", "2027-01-07T00:10:00Z")
  (row, reason) = each(
    ("sat,sat,noon,later,lots", "start isn't an RFC 3339 time"),
    ("sat,sat,{late},later,lots", "end isn't an RFC 3339 time"),
    ("sat,sat,{late},{early},lots", "bytes isn't a whole number of 64 bits"),
    ("sat,sat,{late},{early},-1", "a contact needs two different nodes"),
    ("north,sat,{late},{early},-1", "a contact has to end after it starts"),
  )

  expect complaint("{header}{row}\n") == "line 2: {reason}"
}

test "spaces inside a cell's quotes are dropped, and those outside them are refused" {
  rest = "2027-01-07T00:00:00Z,2027-01-07T00:10:00Z,6000000\n"
  nodes = each("north, \"sat\",", "north,\"sat\" ,")
  expect read_contacts("{header}{nodes}{rest}") fails ReadError { line: 2, .. }
  expect read_contacts("{header}north,\" sat \",{rest}").map(one => one.pair)
    == [Pair("north", "sat")]
}

test "broken CSV is refused with its line" {
  expect read_contacts("{header}{good_row}{each("a,b", "\"a,b")}") fails ReadError { line: 3, .. }
}

test "no text causes a panic" (text: Text) {
  _ = complaint(text)
  _ = complaint("{header}{text}")
}

test "a byte order mark and empty lines are allowed, as a spreadsheet may write them" {
  expect read_contacts("\u{feff}{header}\n{good_row}\n")
    == [contact_between("ground", "sat", 10, 60, 500)]
}

test "a row that could be read in two ways is refused" {
  twice = "node_a,node_b,start,end,bytes, bytes\n"
  expect complaint(twice) == "line 1: two columns have the same name"

  times = "1970-01-01T00:00:10Z,1970-01-01T00:01:00Z"
  expect read_contacts("{header}a,b,{times},5,000") fails ReadError { line: 2, .. }

  no_offset = "a,b,1970-01-01T00:00:10,1970-01-01T00:01:00,5"
  expect complaint("{header}{no_offset}") == "line 2: start isn't an RFC 3339 time"
}

// Each name is given as a contact has it, and as a cell spells it.
table Name | node: Str   | spelled: Str {
  lower    | "sat"       | "sat"
  upper    | "Sat"       | " Sat "
  comma    | "sat, 2"    | "\"sat, 2\""
  quote    | "\"sat\" 3" | "\"\"\"sat\"\" 3\""
  accent   | "tromsø"    | "tromsø"
}

// The start is in seconds, and the length in microseconds.
type Row { a: Name, b: Name, start: i32, length: Int where 1 <= it < 1_000_000, volume: Volume }

test "every row reads back exactly, in order and even if it's a repeat" (
  rows: List<Row>,
  seed: u64,
) {
  var order = [0, 1, 2, 3, 4], rng = random.new(seed)
  rng.shuffle(edit order)
  var lines: List<List<Text>> = [["node_a", "node_b", "start", "end", "bytes"]]
  var expected = List<Contact>()
  for row in rows + rows {
    if row.a == row.b { continue }
    start = Moment.from_seconds(row.start)
    end = "{start}".replace(".000Z", ".{row.length.zero_pad(6)}Z")
    lines.push([row.a.spelled, row.b.spelled, "{start}", end, "{row.volume}"])
    expected.push(Contact(row.a.node, row.b.node, start, start + row.length * 1us, row.volume))
  }

  text = lines.map(cells => order.map(at => cells[at]).join(",")).join("\n")
  expect read_contacts(text) == expected
}

test "other columns are ignored even if they share a name" {
  text = "node_a,snr,node_b,snr,start,end,bytes\n"
    + "ground,12,sat,9,1970-01-01T00:00:10Z,1970-01-01T00:01:00Z,500\n"
  expect read_contacts(text) == [contact_between("ground", "sat", 10, 60, 500)]
}

// What a column that isn't needed may be called, or hold.
table Extra | spelled: Str {
  empty     | ""
  blank     | " "
  plain     | "snr"
  padded    | " snr "
  quoted    | "\"rain,\nheavy\""
  similar   | "Bytes"
  number    | "7"
}

// Returns the header and the good row with more columns, each given as its place, name and cell.
fn with_columns(added: [(u8, Text, Text)]) -> Text {
  var names = header.trim().split(',').map(name => "{name}")
  var cells = good_row.trim().split(',').map(cell => "{cell}")
  for (place, name, cell) in added {
    at = Int(place) % (names.size + 1)
    names.insert(at, name)
    cells.insert(at, cell)
  }

  "{names.join(",")}\n{cells.join(",")}\n"
}

test "no other columns change what's read, or let a needed one be repeated" (
  extras: List<(u8, Extra, Extra)>,
  place: u8,
) {
  var added = extras.map(((at, name, cell)) => (at, "{name.spelled}", "{cell.spelled}"))
  expect read_contacts(with_columns(added)) == [contact_between("ground", "sat", 10, 60, 500)]

  added.push((place, "{each("node_a", "node_b", "start", " end", "bytes ")}", "7"))
  expect complaint(with_columns(added)) == "line 1: two columns have the same name"
}

test "a cell that may hide a row is refused at the line where its row starts, in any column" {
  hiding = "a quoted cell may be hiding another row"
  row = good_row.trim()
  expect complaint("{header.trim()},\"\n{row},\"\n") == "line 1: {hiding}"
  expect complaint("{header}{good_row}{"{good_row}{good_row}".replace("ground", "\"")}")
    == "line 3: {hiding}"
  expect complaint("x,{header.trim()},y\n\"\n\",{row},\n\"\n\",{row},\"\n,{row},\"\n")
    == "line 4: {hiding}"
}
