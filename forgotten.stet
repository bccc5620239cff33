// What's left of log entries once they're forgotten. A pair's worst entry caps its predictions for
// ever, so its caps are kept, in the same space however many entries it had.

import ./caps { Caps, amounts_of, caps_set_by, tightened }
import ./contact { Contact, Pair, Volume }
import ./time_limits { first_moment }

// The smallest volume and the shortest duration among a pair's forgotten entries. It's how an
// importer sees a pair and its Caps, which are what the rest of the package works with.
pub data CapRecord { pair: Pair, volume: Volume, duration: Duration } where duration > 0s

pub fn record_of(pair: Pair, caps: Caps) -> CapRecord {
  CapRecord { pair, volume: caps.volume, duration: caps.duration }
}

pub spec fn CapRecord.describes(self, entries: [Contact]) -> Bool {
  Caps { volume: @volume, duration: @duration }.are_worst_of(entries)
}

// The entries are only there for claims to speak of, and take no memory.
pub type Forgotten { by_pair: Map<Pair, Caps>, entries: ProofOnly<List<Contact>> }
  claim every seen in @entries { @by_pair.has(seen.pair) }
  claim every pair, caps in @by_pair {
    caps.are_worst_of(@entries.filter(seen => seen.pair == pair))
  }

pub fn Forgotten.new() -> Forgotten {
  claim result.all().is_empty()

  Forgotten { by_pair: Map(), entries: proof_only([]) }
}

pub spec fn Forgotten.all(self) -> [Contact] { @entries }

pub spec fn Forgotten.of_pair(self, pair: Pair) -> [Contact] {
  @entries.filter(seen => seen.pair == pair)
}

pub fn Forgotten.add_entry(edit self, seen: Contact) {
  claim @all() == (old self).all() + [seen]

  @by_pair[seen.pair] = tightened(@by_pair.get(seen.pair), caps_set_by(seen))
  @entries = proof_only(@entries + [seen])
}

pub fn Forgotten.add_record(edit self, pair: Pair, caps: Caps) {
  claim @all() == (old self).all() + [stand_in(pair, caps)]

  @by_pair[pair] = tightened(@by_pair.get(pair), caps)
  @entries = proof_only(@entries + [stand_in(pair, caps)])
}

// Claims count a record that was given as this entry, which no running code makes. A record has no
// times, and from the first moment even the longest duration fits.
spec fn stand_in(pair: Pair, caps: Caps) -> Contact {
  claim amounts_of(result) == caps

  Contact { pair, start: first_moment, end: first_moment + caps.duration, volume: caps.volume }
}

// Returns none if the pair has no record.
pub fn Forgotten.caps_of(self, pair: Pair) -> Caps? {
  claim if result is some(caps) {
    caps.are_worst_of(@of_pair(pair))
  } else {
    @of_pair(pair).is_empty()
  }

  @by_pair.get(pair)
}

// Returns a record for each pair, in the order they first got one.
pub fn Forgotten.records(self) -> List<CapRecord> {
  claim every record: CapRecord {
    result.has(record) == record.describes(@of_pair(record.pair))
  }

  claim every j in 0..result.size {
    every i in 0..j { result[i].pair != result[j].pair }
  }

  @by_pair.map((pair, caps) => record_of(pair, caps))
}
