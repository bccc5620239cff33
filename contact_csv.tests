import ./helpers { pass }

const header = "node_a,node_b,start,end,bytes\n"
const good_row = "ground,sat,1970-01-01T00:00:10Z,1970-01-01T00:01:00Z,500\n"

test "each row is a contact" {
  expect read_contacts(header) == []
  expect read_contacts("{header}{good_row}") == [pass("ground", "sat", 10, 60, 500)]
}

test "columns are found by name, and spaces, offsets and other columns are allowed" {
  text = "bytes, note, end, start, node_b, node_a\r\n"
    + "7,\"rain, heavy\", 1970-01-01T01:01:00+01:00, 1970-01-01T00:00:10Z, ground , sat\r\n"
  expect read_contacts(text) == [pass("ground", "sat", 10, 60, 7)]
}

fn complaint(text: Str) -> Text {
  _ = read_contacts(text) catch e { return "{e}" }
  "none"
}

test "a missing column is refused, even with no rows" {
  expect complaint("node_a,node_b,start,end\n") == "line 1: there's no column named bytes"
  expect complaint("") == "line 1: there's no column named node_a"
}

test "a bad row is refused with its line and the reason" {
  early = "1970-01-01T00:00:00Z"
  late = "1970-01-01T00:01:00Z"
  (row, reason) = each(
    ("a,b,noon,{late},1", "start isn't an RFC 3339 time"),
    ("a,b,{early},,1", "end isn't an RFC 3339 time"),
    ("a,b,{early},{late},1.5", "bytes isn't a whole number of 64 bits"),
    ("a,b,{early},{late},9223372036854775808", "bytes isn't a whole number of 64 bits"),
    ("a,b,{early},{late},-1", "a contact's volume can't be negative"),
    ("a,b,{late},{early},1", "a contact has to end after it starts"),
    ("a, a,{early},{late},1", "a contact needs two different nodes"),
    (" ,b,{early},{late},1", "a node has no name"),
  )

  expect complaint("{header}{good_row}{row}\n") == "line 3: {reason}"
}

test "broken CSV is refused with its line" {
  expect read_contacts("{header}{good_row}{each("a,b", "\"a,b")}") fails ReadError { line: 3, .. }
}

test "no text causes a panic" (text: Text) {
  _ = complaint(text)
  _ = complaint("{header}{text}")
}
