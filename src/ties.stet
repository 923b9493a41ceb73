// Officers' conflicts of interest, and the owners through whom they reach a business. Both are for
// good: nothing edits or removes a tie or a known owner.
import server/store
import ./parties { Party, PartyId }
import ./words { Prose }

pub data Tie { reason: Prose, recorded_by: Text, recorded_at: Moment }

pub type Ties {
  // by officer and party
  pub readonly entries: store.Table<(Text, Text), Tie, store.InMemory, TieIndexes> = store.Table(),

  // The owners on each business's checked cases, by business and owner.
  pub readonly known_owners: store.Table<(Text, Text), ()> = store.Table(),
}

pub Ties is store.Tables

pub data TieIndexes { party: store.Index<Text> }

TieIndexes is store.Indexes<(Text, Text), Tie> {
  fn add_keys(edit self, key: (Text, Text), _tie: Tie) { @party.add(key.1) }
}

pub fn Ties.new() -> Ties { Ties {} }

// Returns false, and keeps the first record, if the officer already has this tie.
pub fn Ties.record(edit self, officer: Str, party: PartyId, tie: Tie) -> Bool {
  if @entries.has((officer, Text(party))) { return false }
  @entries.insert((officer, Text(party)), tie)
  true
}

pub fn Ties.link(self, officer: Str, party: Party) -> Bool {
  @entries.has((officer, Text(party.id)))
}

pub fn Ties.knows_owner(self, business: Party, owner: Party) -> Bool {
  @known_owners.has((Text(business.id), Text(owner.id)))
}

// Returns the officers who have a tie to any of these owners who weren't known before.
pub fn Ties.learn_owners(edit self, business: Party, owners: [Party]) -> Set<Text> {
  var officers = Set<Text>()
  for owner in owners {
    if @knows_owner(business, owner) { continue }
    @known_owners.insert((Text(business.id), Text(owner.id)), ())
    for (officer, _) in @entries.all_with_key(it => it.party, Text(owner.id)).keys() {
      officers.add(officer)
    }
  }

  officers
}

pub fn Ties.link_to_known_owner(self, officer: Str, business: Party) -> Bool {
  claim result == any owner: Text {
    @known_owners.has((Text(business.id), owner)) and @entries.has((officer, owner))
  }

  id = Text(business.id)

  // A queue asks this of every case, and either list can be long, so go through the shorter.
  if @entries.count_under(officer) <= @known_owners.count_under(id) {
    @entries.all().under(officer).keys().any(((_, party)) => @known_owners.has((id, party)))
  } else {
    @known_owners.all().under(id).keys().any(((_, owner)) => @entries.has((officer, owner)))
  }
}
