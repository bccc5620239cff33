// What the modules' own tests build their cases from. Times are in seconds since 1970.

import ./caps { Caps, caps_set_by, tightened }
import ./contact { Contact }
import ./time_limits { last_moment }

// The last whole second that there is.
pub const last_second = last_moment.seconds()

pub fn at_second(seconds: Int) -> Moment { Moment.from_seconds(seconds) }

pub fn contact_between(a: Str, b: Str, start: Int, end: Int, volume: Int = 1000) -> Contact {
  Contact(a, b, at_second(start), at_second(end), volume) catch e {
    panic("a test's contact is invalid: {e}")
  }
}

// Returns contacts of 100 s and 1000 bytes between "ground" and "sat".
pub fn contacts_from(starts: [Int]) -> List<Contact> {
  starts.map(start => contact_between("ground", "sat", start, start + 100))
}

pub fn caps_over(history: [Contact]) -> Caps {
  var caps = caps_set_by(history[0])
  for seen in history { caps = tightened(caps, caps_set_by(seen)) }
  caps
}
