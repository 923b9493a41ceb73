// Data from an earlier release lacks some facts that are now stored. This works them out from the
// cases' histories, once, before any request is served. No change grows with the data, and after a
// crash it's safe to start over.
import server/rules
import server/saved_state { Tx }
import ./desk
import ./history { Entry }
import ./referrals { Referral }
import ./state { State, database }
import ./sweeps

// A change gets 64 MiB. The owners of 200 of the largest cases take under half of that, and so do
// ten such cases themselves.
const counted_per_change = 200
const marked_per_change = 10

pub fn run() {
  if database.state().has_finished_upgrade { return }
  backfill_known_owners()
  if not database.state().has_marked_extra_days { backfill_extra_days() }
  recuse_tied_officers()
  database.change(rules.no_caller(), (state, _) => state.finish_upgrade())
}

fn backfill_known_owners() {
  case_ids = database.state().cases.all().keys()
  for ids in case_ids.chunks(counted_per_change) {
    database.change(rules.no_caller(), (state, tx) => count_batch(edit state, edit tx, ids))
  }
}

// Counts the owners of those of these cases that a clerk has checked.
fn count_batch(edit state: State, edit tx: Tx, ids: [Text]) {
  claim state.ties.keeps((old state).ties)

  for id in ids {
    if state.history.entries.all().under(id).any(row => row.value().event.checks_case()) {
      case = state.cases.get(id) else panic("a case is never removed")
      _ = desk.count_owners(edit state, edit tx, case)
    }
  }
}

fn backfill_extra_days() {
  unmarked = cases_to_mark(database.state())
  for ids in unmarked.chunks(marked_per_change) {
    database.change(rules.no_caller(), (state, _) => {
      if state.has_marked_extra_days { panic("extra days are only marked once") }
      mark_batch(edit state, ids)
    })
  }
}

// Whether cases have only had extra days marked.
spec fn only_marks(before: State, after: State) -> Bool {
  every id: Text {
    match (before.cases.row(id), after.cases.row(id)) {
      (some(was), some(case)) => case.is_at_most_marked_from(was)
      (was, case) => was is none and case is none
    }
  }
}

fn cases_to_mark(state: State) -> List<Text> {
  state.cases.all_by(it => it.unfinished).keys().filter(id => {
    case = state.cases.get(id) else panic("a case is never removed")
    case.referrals.any((agency, referral) => lacks_mark(state, id, agency, referral))
  })
}

fn mark_batch(edit state: State, ids: [Text]) {
  claim only_marks(old state, state)

  for id in ids { mark_case(edit state, id) }
}

fn mark_case(edit state: State, id: Str) {
  claim only_marks(old state, state)

  var case = state.cases.get(id) else panic("a case is never removed")
  agencies =
    case.referrals.keys().filter(agency => lacks_mark(state, id, agency, case.referrals[agency]))

  spec saved = case
  for agency in agencies {
    invariant case.is_at_most_marked_from(saved)

    case.mark_extra_day(agency)
  }

  state.cases.put(id, case)
}

// Whether the agency asked on its last day, and that has yet to be marked. Holidays that have
// passed can't be changed, so this counts the days as they were counted then.
fn lacks_mark(state: State, id: Str, agency: Str, referral: Referral) -> Bool {
  claim if result { referral.is_open() and referral.requests_made > 0 }

  if not referral.is_open() or referral.requests_made == 0 or referral.has_extra_day {
    return false
  }

  var since = referral.referred_on, days_run = 0
  for row in state.history.entries.all().under(id) {
    Entry { event, on, .. } = row.value()
    if event.agency != agency or event.kind is not :information_requested | :answered { continue }
    if event.kind is :information_requested {
      days_run += state.calendar.count_days(referral.terms.counting, since, on)
    }

    since = max(since, on)
  }

  days_run >= referral.terms.limit_days
}

// A tie may reach more cases than it did, now that zeros at the start of an id don't count.
fn recuse_tied_officers() {
  for officer in database.state().ties.officers() {
    database.change(rules.no_caller(), (state, tx) => {
      tx.withhold_stored_responses(officer)
      cases = state.cases.all_with_key(it => it.assignee, officer)
      if cases.any(row => row.value().is_tied_to(officer, state.ties)) {
        sweeps.start(edit state, tx, officer)
      }
    })
  }

  sweeps.finish_all()
}
