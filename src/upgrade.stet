// Data from an earlier release lacks some facts that are now stored. This works them out from the
// cases' histories, once, before any request is served. After a crash it's safe to start over.
import server/rules
import server/saved_state { Tx }
import ./desk
import ./history { Entry }
import ./referrals { Referral }
import ./state { State, database }

const cases_per_change = 200

pub fn run() {
  if database.state().is_upgraded { return }
  case_ids = database.state().cases.all().keys()
  for ids in case_ids.chunks(cases_per_change) {
    database.change(rules.no_caller(), (state, tx) => {
      for id in ids { count_owners_if_checked(edit state, edit tx, id) }
    })
  }

  database.change(rules.no_caller(), (state, _) => {
    for id in state.cases.all_by(it => it.unfinished).keys() { mark_extra_days(edit state, id) }
    state.finish_upgrade()
  })
}

fn count_owners_if_checked(edit state: State, edit tx: Tx, id: Str) {
  if state.history.entries.all().under(id).any(row => row.value().event.checks_case()) {
    case = state.cases.get(id) else panic("a case is never removed")
    desk.count_owners(edit state, edit tx, case)
  }
}

fn mark_extra_days(edit state: State, id: Str) {
  var case = state.cases.get(id) else panic("a case is never removed")
  agencies = case.referrals.keys()
    .filter(agency => has_asked_on_last_day(state, id, agency, case.referrals[agency]))
  if agencies.is_empty() { return }

  for agency in agencies { case.mark_extra_day(agency) }
  state.cases.put(id, case)
}

// Holidays that have passed can't be changed, so this counts the days as they were counted then.
fn has_asked_on_last_day(state: State, id: Str, agency: Str, referral: Referral) -> Bool {
  if not referral.is_open() or referral.requests_made == 0 { return false }

  var since = referral.referred_on, days_run = 0
  for row in state.history.entries.all().under(id) {
    Entry { event, on, .. } = row.value()
    if event.agency != agency or event.kind is not :information_requested | :answered { continue }
    if event.kind is :information_requested {
      days_run += state.calendar.count_days(referral.terms.counting, since, on)
    }

    since = max(since, on)
  }

  days_run >= referral.terms.limit_days
}
