// Bundles, and the hops that carry them.

import ./contact { Contact, Node }

pub type BundleSize = Int where it >= 1

// The size is in bytes. A bundle is always sent whole.
pub data Bundle { source: Node, destination: Node, created: Moment, size: BundleSize }

// Why a contact is expected to happen.
pub type Basis = confirmed | inferred

// One transfer of a bundle. The first byte is sent at start, and the last has arrived at end.
pub data Hop { from: Node, to: Node, start: Moment, end: Moment, contact: Contact, basis: Basis }

// Whether a hop's contact links its two nodes, and is open for long enough to move size bytes at
// the contact's average rate.
pub spec fn Hop.fits(self, size: Int) -> Bool {
  @contact.pair.connects(@from, @to)
    and @contact.start <= @start < @end <= @contact.end
    and size <= @contact.volume
    and (@end - @start).micros() * @contact.volume
      >= size * (@contact.end - @contact.start).micros()
}

// Returns the first hop over this contact for a bundle that's at `from` when `ready` comes, or none
// if what's left of the contact can't carry it.
pub fn earliest_hop(
  contact: Contact,
  basis: Basis,
  from: Str,
  ready: Moment,
  size: BundleSize,
) -> Hop? {
  claim if result is some(hop) {
    hop.fits(size)
      and hop.from == from
      and hop.start == max(ready, contact.start)
      and hop.contact == contact
      and hop.basis == basis
  }

  // No hop that the bundle could take over this contact ends sooner.
  claim every other: Hop {
    if other.contact == contact
        and other.from == from
        and other.start >= ready
        and other.fits(size) {
      result is some(hop) and hop.to == other.to and hop.end <= other.end
    }
  }

  to = try contact.pair.peer_of(from)
  start = max(ready, contact.start)
  needed = try transfer_time(contact, size)
  prove every other: Hop {
    if other.contact == contact and other.fits(size) { needed <= other.end - other.start }
  }

  if needed > contact.end - start { return none }
  Hop { from, to, start, end: start + needed, contact, basis }
}

// Returns none if the whole contact is too small. The time is rounded up to a microsecond.
fn transfer_time(contact: Contact, size: BundleSize) -> Duration? {
  claim (result is none) == (size > contact.volume)
  claim if result is some(needed) {
    needed > 0s and needed.micros() * contact.volume >= size * contact.duration().micros()
  }

  claim if result is some(needed) {
    every enough: Duration {
      if enough.micros() * contact.volume >= size * contact.duration().micros() { needed <= enough }
    }
  }

  if size > contact.volume { return none }
  work = i128(size) * contact.duration().micros()
  micros = Int.of((work + contact.volume - 1) / contact.volume)
    else panic("a bundle that fits takes no longer than the contact")

  micros * 1us
}
