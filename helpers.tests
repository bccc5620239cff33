import ./contact { Contact }

pub fn at(seconds: Int) -> Moment { Moment.from_seconds(seconds) }

// Returns a contact whose times are in seconds.
pub fn pass(a: Str, b: Str, start: Int, end: Int, volume: Int = 1000) -> Contact {
  Contact(a, b, at(start), at(end), volume) catch e { panic("a test's contact is invalid: {e}") }
}

// Returns passes of 100 s and 1000 bytes between "ground" and "sat".
pub fn passes_at(starts: [Int]) -> List<Contact> {
  starts.map(start => pass("ground", "sat", start, start + 100))
}
