// Officers' conflicts of interest, and the owners through whom they reach a business. Both are for
// good: nothing edits or removes a tie or a known owner.
import server/store
import ./parties { Party, PartyId, key_of }
import ./words { Prose }

pub data Tie { reason: Prose, recorded_by: Text, recorded_at: Moment }

pub type Ties {
  // By officer, and the party's id as it's shown. An earlier release may have saved two ids that
  // have one key.
  pub readonly entries: store.Table<(Text, Text), Tie, store.InMemory, TieIndexes> = store.Table(),

  // The owners on each business's checked cases, by the business's key and the owner's. An earlier
  // release's rows may have leading zeros. Those match nothing, and the upgrade adds them without.
  pub readonly known_owners: store.Table<(Text, Text), ()> = store.Table(),
}

pub Ties is store.Tables

// These go by the party's key.
pub data TieIndexes { party: store.Index<Text>, officer_and_party: store.Index<(Text, Text)> }

TieIndexes is store.Indexes<(Text, Text), Tie> {
  fn add_keys(edit self, key: (Text, Text), _tie: Tie) {
    @party.add(key_of(key.1))
    @officer_and_party.add((key.0, key_of(key.1)))
  }
}

pub fn Ties.new() -> Ties { Ties {} }

// Whether this has the ties of an earlier version, and all of its known owners.
pub spec fn Ties.keeps(self, was: Ties) -> Bool {
  identical(@entries, was.entries) and every key: (Text, Text) {
    if was.known_owners.has(key) { @known_owners.has(key) }
  }
}

// Whether an officer has a tie to the party who has this key, under any of its ids.
pub spec fn Ties.has(self, officer: Text, party: Text) -> Bool {
  opaque

  any id: Text { @entries.has((officer, id)) and key_of(id) == party }
}

pub fn Ties.link(self, officer: Str, party: Str) -> Bool {
  claim result == @has(officer, party)

  @entries.count_by(it => it.officer_and_party, (officer, party)) > 0
}

// Returns false, and keeps the first record, if the officer already has this tie.
pub fn Ties.record(edit self, officer: Str, party: PartyId, tie: Tie) -> Bool {
  claim result == not (old self).has(officer, key_of(Str(party)))
  claim @has(officer, key_of(Str(party)))
  claim @entries.differs_only_at(old @entries, (officer, Text(party)))

  if @link(officer, key_of(Str(party))) { return false }
  @entries.insert((officer, Text(party)), tie)
  true
}

pub fn Ties.officers(self) -> Set<Text> { Set.of(@entries.all().keys().map(key => key.0)) }

fn Ties.knows_owner(self, business: Party, owner: Party) -> Bool {
  @known_owners.has((business.key(), owner.key()))
}

pub fn Ties.knows_owners(self, business: Party, owners: [Party]) -> Bool {
  claim result == every owner in owners { @known_owners.has((business.key(), owner.key())) }

  owners.all(owner => @knows_owner(business, owner))
}

spec fn lists(owners: [Party], id: Text) -> Bool {
  any owner in owners { owner.key() == id }
}

// Whether an officer has a tie to one of these owners, who isn't yet known for the business.
pub spec fn Ties.has_tie_to_new_owner(
  self,
  officer: Text,
  business: Text,
  owners: [Party],
) -> Bool {
  any owner in owners {
    @has(officer, owner.key()) and not @known_owners.has((business, owner.key()))
  }
}

// Returns the officers who have a tie to any of these owners who weren't known before.
pub fn Ties.learn_owners(edit self, business: Party, owners: [Party]) -> Set<Text> {
  spec id = business.key()

  // These owners become known for this business, and nobody else does for any.
  claim every key: (Text, Text) {
    @known_owners.has(key)
      == ((old @known_owners).has(key) or (key.0 == id and lists(owners, key.1)))
  }

  claim every officer: Text {
    result.has(officer) == (old self).has_tie_to_new_owner(officer, id, owners)
  }

  claim identical(@entries, old @entries)

  var officers = Set<Text>()
  for at, owner in owners {
    invariant every key: (Text, Text) {
      @known_owners.has(key)
        == ((old @known_owners).has(key) or (key.0 == id and lists(owners[..at], key.1)))
    }

    invariant every officer: Text {
      officers.has(officer) == (old self).has_tie_to_new_owner(officer, id, owners[..at])
    }

    if @knows_owner(business, owner) { continue }
    @known_owners.insert((business.key(), owner.key()), ())
    officers.extend(@officers_tied_to(owner))
  }

  officers
}

fn Ties.officers_tied_to(self, party: Party) -> List<Text> {
  claim every officer: Text { result.has(officer) == @has(officer, party.key()) }

  @entries.all_with_key(it => it.party, party.key()).keys().map(key => key.0)
}

// Returns the key of each party that an officer has a tie to.
fn Ties.parties_of(self, officer: Str) -> List<Text> {
  claim every party: Text { result.has(party) == @has(officer, party) }

  @entries.all().under(officer).keys().map(key => Text(key_of(key.1)))
}

pub fn Ties.link_to_any(self, officer: Str, owners: [Party]) -> Bool {
  claim result == any owner in owners { @has(officer, owner.key()) }

  // Asking the index is slow, so read the officer's ties if there are fewer of those.
  if @entries.count_under(officer) > owners.size {
    return owners.any(owner => @link(officer, owner.key()))
  }

  tied = Set.of(@parties_of(officer))
  owners.any(owner => tied.has(owner.key()))
}

pub fn Ties.link_to_known_owner(self, officer: Str, business: Party) -> Bool {
  claim result == any owner: Text {
    @known_owners.has((business.key(), owner)) and @has(officer, owner)
  }

  id = business.key()

  // A queue asks this of every case, and either list can be long, so go through the shorter.
  if @entries.count_under(officer) <= @known_owners.count_under(id) {
    @parties_of(officer).any(party => @known_owners.has((id, party)))
  } else {
    @known_owners.all().under(id).keys().any(((_, owner)) => @link(officer, owner))
  }
}
