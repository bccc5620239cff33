// A collection of contacts that can be looked up by their pair.

import idmap { Groups, Id, IdMap }
import ./contact { Contact, Pair }

pub type ContactTable {
  pairs: IdMap<Pair> = IdMap.new(),
  pair_ids: Map<Pair, Id<Pair>> = Map(),
  contacts: IdMap<Contact> = IdMap.new(),
  links: Groups<Pair, Contact> = Groups.new(),
}
  claim @links.joins(@pairs, @contacts)
  claim every _, id in @pair_ids { @pairs.has(id) }
  // Each contact is linked to its own pair, so a lookup can't miss one.
  claim every id: Id<Contact> {
    if @contacts.get(id) is some(contact) {
      @links.owner_of(id) is some(owner) and @pair_ids.get(contact.pair) == owner
    }
  }
  claim every pair, id in @pair_ids { @pairs.get(id) == pair }
  claim every id: Id<Pair> {
    if @pairs.get(id) is some(pair) { @pair_ids.get(pair) == id }
  }

pub fn ContactTable.new() -> ContactTable {
  claim result.all().is_empty()

  ContactTable {}
}

pub fn ContactTable.all(self) -> [Contact] { @contacts.values }

pub fn ContactTable.all_pairs(self) -> [Pair] {
  claim every contact in @all() { result.has(contact.pair) }
  claim every j in 0..result.size {
    every i in 0..j { result[i] != result[j] }
  }

  prove every at in 0..@all().size { @contacts.get(@contacts.id_at(at)) == @all()[at] }
  prove every at in 0..@pairs.values.size { @pairs.get(@pairs.id_at(at)) == @pairs.values[at] }
  @pairs.values
}

pub fn ContactTable.add(edit self, take contact: Contact) {
  claim @all() == (old self).all() + [old contact]

  owner = @pair_ids.get(contact.pair) else {
    added = @pairs.add(contact.pair)
    @pair_ids[contact.pair] = added
    added
  }

  @links.put(owner, @contacts.add(contact))
}

// Returns a pair's contacts, in the order they were added.
pub fn ContactTable.of_pair(self, pair: Pair) -> List<Contact> {
  claim every contact in @all() {
    if contact.pair == pair { result.has(contact) }
  }

  claim every contact in result { contact.pair == pair and @all().has(contact) }

  prove every at in 0..@all().size { @contacts.get(@contacts.id_at(at)) == @all()[at] }
  owner = @pair_ids.get(pair) else return []
  @links.members_of(owner).map(id => @contacts.at(id))
}
