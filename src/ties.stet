// Officers' conflicts of interest. A tie is for good: nothing edits or removes one.
import server/store
import ./parties { Party, PartyId }
import ./words { Prose }

pub data Tie { reason: Prose, recorded_by: Text, recorded_at: Moment }

pub type Ties {
  pub readonly entries: store.Table<(Text, Text), Tie> = store.Table(),  // by officer and party
}

pub Ties is store.Tables

pub fn Ties.new() -> Ties { Ties {} }

// Returns false, and keeps the first record, if the officer already has this tie.
pub fn Ties.record(edit self, officer: Str, party: PartyId, tie: Tie) -> Bool {
  if @entries.has((officer, Text(party))) { return false }
  @entries.insert((officer, Text(party)), tie)
  true
}

pub fn Ties.link(self, officer: Str, party: Party) -> Bool {
  @entries.has((officer, Text(party.id)))
}
