// Data from an earlier release lacks some facts that are now stored. This works them out from the
// cases' histories, once, before any request is served. After a crash it's safe to start over.
import server/rules
import server/saved_state { Tx }
import ./desk
import ./state { State, database }

const cases_per_change = 200

pub fn run() {
  if database.state().is_upgraded { return }
  case_ids = database.state().cases.all().keys()
  for ids in case_ids.chunks(cases_per_change) {
    database.change(rules.no_caller(), (state, tx) => {
      for id in ids { count_owners_if_checked(edit state, edit tx, id) }
    })
  }

  database.change(rules.no_caller(), (state, _) => state.finish_upgrade())
}

fn count_owners_if_checked(edit state: State, edit tx: Tx, id: Str) {
  if state.history.entries.all().under(id).any(row => row.value().event.checks_case()) {
    case = state.cases.get(id) else panic("a case is never removed")
    desk.count_owners(edit state, edit tx, case)
  }
}
