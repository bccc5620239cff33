// Nodes, pairs of nodes and the contacts between them.

// A node's name. Names are compared exactly, so "Sat-1" and "sat-1" are two nodes.
pub type Node = Text where it.size > 0

pub type Volume = Int where it >= 0

// Two different nodes. They're kept in order, so a pair is the same whichever is named first.
pub type Pair { pub readonly first: Node, pub readonly second: Node }
  claim @first < @second

pub Pair is Equal

// A time when two nodes can reach each other, from start up to but not including end. The volume
// is the number of bytes that it moved, or can move, in either direction.
pub data Contact { pair: Pair, start: Moment, end: Moment, volume: Volume } where start < end

pub table ContactError | message: Str {
  unnamed_node         | "a node has no name"
  same_node            | "a contact needs two different nodes"
  no_duration          | "a contact has to end after it starts"
  negative_volume      | "a contact's volume can't be negative"
}

ContactError is Shown {
  fn text(self) -> Text { @message }
}

pub fn Pair.new(a: Str, b: Str) -> Pair fails ContactError {
  claim fails == (a.is_empty() or b.is_empty() or a == b)
  claim if succeeds { result.connects(a, b) }

  if a.is_empty() or b.is_empty() { fail :unnamed_node }
  if a == b { fail :same_node }
  if a < b { Pair { first: a, second: b } } else { Pair { first: b, second: a } }
}

// Returns the other node, or none if this one isn't in the pair.
pub fn Pair.peer_of(self, node: Str) -> Node? {
  if node == @first { @second } else if node == @second { @first } else { none }
}

pub spec fn Pair.connects(self, a: Str, b: Str) -> Bool {
  (@first == a and @second == b) or (@first == b and @second == a)
}

pub fn Contact.new(a: Str, b: Str, start: Moment, end: Moment, volume: Int) -> Contact
    fails ContactError {
  claim fails == (a.is_empty() or b.is_empty() or a == b or end <= start or volume < 0)
  claim if succeeds {
    result.pair.connects(a, b)
      and result.start == start
      and result.end == end
      and result.volume == volume
  }

  pair = Pair(a, b)
  check_amounts(volume, end - start)
  Contact { pair, start, end, volume }
}

// Refuses a volume or a duration that no contact, and so no record, could have.
pub fn check_amounts(volume: Int, duration: Duration) fails ContactError {
  claim fails == (duration <= 0s or volume < 0)

  if duration <= 0s { fail :no_duration }
  if volume < 0 { fail :negative_volume }
}

pub fn Contact.duration(self) -> Duration { @end - @start }

// Whether both contacts link the same pair at some moment.
pub fn Contact.overlaps(self, other: Contact) -> Bool {
  claim result == (@pair == other.pair and max(@start, other.start) < min(@end, other.end))

  @pair == other.pair and @start < other.end and other.start < @end
}

pub spec fn are_in_start_order(contacts: [Contact]) -> Bool {
  every i in 1..contacts.size { contacts[i - 1].start <= contacts[i].start }
}

// No pair has two contacts at once, so none of its capacity is counted twice.
pub spec fn are_apart(contacts: [Contact]) -> Bool {
  every i in 0..contacts.size {
    every j in 0..contacts.size { i == j or not contacts[i].overlaps(contacts[j]) }
  }
}
