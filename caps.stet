// The most that a pair's predictions may promise.

import ./contact { Contact, Volume }

// A number of bytes and a length of time. A pair's caps are the smallest volume and the shortest
// duration of its entries, which may be two different ones. The `where` saves functions from
// requiring it, which could stop a strict importer's release. See RELEASING.md.
pub data Caps { volume: Volume, duration: Duration } where duration > 0s

// Returns the caps that one entry sets by itself.
pub fn caps_set_by(seen: Contact) -> Caps {
  Caps { volume: seen.volume, duration: seen.duration() }
}

// Returns the lower of each cap. If there were none before, they're the new ones.
pub fn tightened(before: Caps?, new: Caps) -> Caps {
  caps = before else return new
  Caps { volume: min(caps.volume, new.volume), duration: min(caps.duration, new.duration) }
}

// What an entry had, or a prediction promises. Claims use this and not caps_set_by, so that one
// slip can't change both them and the code.
pub spec fn amounts_of(contact: Contact) -> Caps {
  Caps { volume: contact.volume, duration: contact.end - contact.start }
}

// No more bytes and no more time.
pub spec fn Caps.are_at_most(self, other: Caps) -> Bool {
  @volume <= other.volume and @duration <= other.duration
}

pub spec fn Caps.are_within(self, entries: [Contact]) -> Bool {
  every seen in entries { @are_at_most(amounts_of(seen)) }
}

pub spec fn Caps.are_worst_of(self, entries: [Contact]) -> Bool {
  @are_within(entries)
    and (any seen in entries { @volume == amounts_of(seen).volume })
    and any seen in entries { @duration == amounts_of(seen).duration }
}

// The caps of these entries, or none if there are no entries.
pub spec fn worst_of(entries: [Contact]) -> Caps? {
  claim if result is some(caps) { caps.are_worst_of(entries) } else { entries.is_empty() }

  last = amounts_of(try entries.last())
  rest = worst_of(entries[..entries.size - 1]) else return last
  Caps { volume: min(rest.volume, last.volume), duration: min(rest.duration, last.duration) }
}
