// The stored data, and the rules that every change to it has to pass.
import json { Json }
import server/saved_state { Tx }
import server/store
import ./terms { Terms }
import ./words { Name }

pub data Agency is Json { name: Name, terms: Terms }

pub type State {
  pub agencies: store.Table<Text, Agency> = store.Table(),  // by handle
}

pub State is store.Tables

pub const database = saved_state.Database<State>.new()

pub State is saved_state.Stored {
  fn rules(before: State, after: State, edit tx: Tx) {
    State { agencies } = after

    agencies_stay = agencies.all_changes(before.agencies, (_, _, agency) => agency is not none)
    tx.guard_rule("an agency is never removed", agencies_stay)
  }
}
