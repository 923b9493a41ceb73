// Officers' conflicts of interest, and the owners through whom they reach a business. Both are for
// good: nothing edits or removes a tie or a known owner.
//
// Here an `id` is a party's as it's shown, a name with `bare` in it has no leading zeros, and a
// `key` is a table's. Other modules' code passes a Party or a PartyId, so it can't confuse the two.
import server/store
import ./parties { Party, PartyId, bare_id_of }
import ./words { Prose }

pub data Tie { reason: Prose, recorded_by: Text, recorded_at: Moment }

pub type Ties {
  // By officer, and the party's id as it's shown. An earlier release may have saved two ids that
  // have one bare id.
  pub readonly entries: store.Table<(Text, Text), Tie, store.InMemory, TieIndexes> = store.Table(),

  // The owners on each business's checked cases, by the business's bare id and the owner's. An
  // earlier release's rows may have leading zeros. Those match nothing, and the upgrade adds them
  // without.
  pub readonly known_owners: store.Table<(Text, Text), ()> = store.Table(),
}

pub Ties is store.Tables

pub data TieIndexes { bare_id: store.Index<Text>, officer_and_bare_id: store.Index<(Text, Text)> }

TieIndexes is store.Indexes<(Text, Text), Tie> {
  fn add_keys(edit self, key: (Text, Text), _tie: Tie) {
    (officer, id) = key
    @bare_id.add(bare_id_of(id))
    @officer_and_bare_id.add((officer, bare_id_of(id)))
  }
}

pub fn Ties.new() -> Ties { Ties {} }

// Whether this has the ties of an earlier version, and all of its known owners.
pub spec fn Ties.keeps(self, was: Ties) -> Bool {
  identical(@entries, was.entries) and every key: (Text, Text) {
    if was.known_owners.has(key) { @known_owners.has(key) }
  }
}

// Whether an officer has a tie to the party who has this bare id, under any of its ids.
pub spec fn Ties.has(self, officer: Text, bare_id: Text) -> Bool {
  opaque

  any id: Text { @entries.has((officer, id)) and bare_id_of(id) == bare_id }
}

fn Ties.is_tied_to_bare_id(self, officer: Str, bare_id: Str) -> Bool {
  claim result == @has(officer, bare_id)

  @entries.count_by(it => it.officer_and_bare_id, (officer, bare_id)) > 0
}

pub fn Ties.is_tied_to(self, officer: Str, id: PartyId) -> Bool {
  claim result == @has(officer, bare_id_of(Str(id)))

  @is_tied_to_bare_id(officer, bare_id_of(Str(id)))
}

// Returns false, and keeps the first record, if the officer already has this tie.
pub fn Ties.record(edit self, officer: Str, id: PartyId, tie: Tie) -> Bool {
  claim result == not (old self).has(officer, bare_id_of(Str(id)))
  claim @has(officer, bare_id_of(Str(id)))
  claim @entries.differs_only_at(old @entries, (officer, Text(id)))

  if @is_tied_to(officer, id) { return false }
  @entries.insert((officer, Text(id)), tie)
  true
}

pub fn Ties.officers(self) -> Set<Text> { Set.of(@entries.all().keys().map(key => key.0)) }

fn Ties.knows_owner(self, business: Party, owner: Party) -> Bool {
  @known_owners.has((business.bare_id(), owner.bare_id()))
}

pub fn Ties.knows_owners(self, business: Party, owners: [Party]) -> Bool {
  claim result == every owner in owners { @known_owners.has((business.bare_id(), owner.bare_id())) }

  owners.all(owner => @knows_owner(business, owner))
}

spec fn lists(owners: [Party], bare_id: Text) -> Bool {
  any owner in owners { owner.bare_id() == bare_id }
}

// Whether an officer has a tie to one of these owners, who isn't yet known for the business.
pub spec fn Ties.has_tie_to_new_owner(
  self,
  officer: Text,
  bare_business: Text,
  owners: [Party],
) -> Bool {
  any owner in owners {
    @has(officer, owner.bare_id()) and not @known_owners.has((bare_business, owner.bare_id()))
  }
}

// Returns the officers who have a tie to any of these owners who weren't known before.
pub fn Ties.learn_owners(edit self, business: Party, owners: [Party]) -> Set<Text> {
  spec bare_business = business.bare_id()

  // These owners become known for this business, and nobody else does for any.
  claim every key: (Text, Text) {
    @known_owners.has(key)
      == ((old @known_owners).has(key) or (key.0 == bare_business and lists(owners, key.1)))
  }

  claim every officer: Text {
    result.has(officer) == (old self).has_tie_to_new_owner(officer, bare_business, owners)
  }

  claim identical(@entries, old @entries)

  var officers = Set<Text>()
  for at, owner in owners {
    invariant every key: (Text, Text) {
      @known_owners.has(key)
        == ((old @known_owners).has(key) or (key.0 == bare_business and lists(owners[..at], key.1)))
    }

    invariant every officer: Text {
      officers.has(officer) == (old self).has_tie_to_new_owner(officer, bare_business, owners[..at])
    }

    if @knows_owner(business, owner) { continue }
    @known_owners.insert((business.bare_id(), owner.bare_id()), ())
    officers.extend(@officers_tied_to(owner))
  }

  officers
}

fn Ties.officers_tied_to(self, party: Party) -> List<Text> {
  claim every officer: Text { result.has(officer) == @has(officer, party.bare_id()) }

  @entries.all_with_key(it => it.bare_id, party.bare_id()).keys().map(key => key.0)
}

fn Ties.bare_ids_tied_to(self, officer: Str) -> List<Text> {
  claim every bare_id: Text { result.has(bare_id) == @has(officer, bare_id) }

  @entries.all().under(officer).keys().map(key => Text(bare_id_of(key.1)))
}

pub fn Ties.is_tied_to_any(self, officer: Str, owners: [Party]) -> Bool {
  claim result == any owner in owners { @has(officer, owner.bare_id()) }

  // Asking the index is slow, so read the officer's ties if there are fewer of those.
  if @entries.count_under(officer) > owners.size {
    return owners.any(owner => @is_tied_to(officer, owner.id))
  }

  bare_ids = Set.of(@bare_ids_tied_to(officer))
  owners.any(owner => bare_ids.has(owner.bare_id()))
}

pub fn Ties.is_tied_to_known_owner(self, officer: Str, business: Party) -> Bool {
  claim result == any bare_owner: Text {
    @known_owners.has((business.bare_id(), bare_owner)) and @has(officer, bare_owner)
  }

  bare_business = business.bare_id()

  // A queue asks this of every case, and either list can be long, so go through the shorter.
  if @entries.count_under(officer) <= @known_owners.count_under(bare_business) {
    @bare_ids_tied_to(officer).any(bare_id => @known_owners.has((bare_business, bare_id)))
  } else {
    keys = @known_owners.all().under(bare_business).keys()
    keys.any(((_, bare_owner)) => @is_tied_to_bare_id(officer, bare_owner))
  }
}
