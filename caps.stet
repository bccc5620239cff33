// The most that a pair's predictions may promise.

import ./contact { Contact, Volume }

// The smallest volume and the shortest duration of some entries, which may be two different ones.
pub data Caps { volume: Volume, duration: Duration } where duration > 0s

pub spec fn Caps.are_within(self, entries: [Contact]) -> Bool {
  every seen in entries {
    @volume <= seen.volume and @duration <= seen.end - seen.start
  }
}

pub spec fn Caps.are_worst_of(self, entries: [Contact]) -> Bool {
  @are_within(entries)
    and (any seen in entries { @volume == seen.volume })
    and any seen in entries { @duration == seen.end - seen.start }
}

// Returns the caps once one more entry is counted. With no entries before it, they're its own.
pub fn tightened(caps: Caps?, seen: Contact) -> Caps {
  Caps { volume, duration } = caps
    else return Caps { volume: seen.volume, duration: seen.duration() }
  Caps { volume: min(volume, seen.volume), duration: min(duration, seen.duration()) }
}
