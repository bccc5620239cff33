// The most that a pair's predictions may promise.

import ./contact { Contact, Volume }

// The smallest volume and the shortest duration of some entries, which may be two different ones.
pub data Caps { volume: Volume, duration: Duration } where duration > 0s

pub spec fn Caps.are_within(self, entries: [Contact]) -> Bool {
  every seen in entries {
    @volume <= seen.volume and @duration <= seen.end - seen.start
  }
}

pub spec fn Caps.are_worst_of(self, entries: [Contact]) -> Bool {
  @are_within(entries)
    and (any seen in entries { @volume == seen.volume })
    and any seen in entries { @duration == seen.end - seen.start }
}

// The caps of these entries, or none if there are no entries.
pub spec fn worst_of(entries: [Contact]) -> Caps? {
  claim if result is some(caps) { caps.are_worst_of(entries) } else { entries.is_empty() }

  last = try entries.last()
  rest = worst_of(entries[..entries.size - 1])
    else return Caps { volume: last.volume, duration: last.end - last.start }
  Caps {
    volume: min(rest.volume, last.volume),
    duration: min(rest.duration, last.end - last.start),
  }
}

// Returns the caps once one more entry is counted. With no entries before it, they're its own.
pub fn tightened(caps: Caps?, seen: Contact) -> Caps {
  Caps { volume, duration } = caps
    else return Caps { volume: seen.volume, duration: seen.duration() }
  Caps { volume: min(volume, seen.volume), duration: min(duration, seen.duration()) }
}
