// The one path by which a case is changed: find it, change it, and record what happened.
part desk_proofs

import server/http { Response }
import server/saved_state { Tx }
import ./access { Action, Caller }
import ./calendar { Today }
import ./cases { Case }
import ./clock_rules
import ./history { Entry, Event, Kind }
import ./refusals { Refusal }
import ./role_rules { Actor }
import ./round_rules
import ./state { State }
import ./sweeps
import ./views

// What a change to a case can go by.
pub data Context { state: read State, caller: Caller, today: read Today }

// Applies `change` to a case that the user may see, if their role allows the action, and responds
// with the case as it then is. `change` returns the events for its history. Each route opens the
// write itself, so that the proof of the store's rules knows which action it passes.
pub fn change_case(
  edit state: State,
  edit tx: Tx,
  id: Str,
  action: Action,
  change: pure fn(edit Case, Context) -> List<Event> fails Refusal,
) -> Response {
  caller = access.permit(state, tx.user_id, action)
  today = state.calendar.today(tx.now)
  var case = access.find_case(state, caller, id, today)
  spec settled = case
  events = change(edit case, Context { state, caller, today }) catch refusal {
    fail refusal.to_error()
  }

  spec before = state
  proof settling_first_is_fair(
    state.cases.row(id) else settled,
    settled,
    case,
    tx.user_id,
    state,
    today,
  )
  save(edit state, tx, id, case, events, caller.id, today)
  if events.any(event => event.checks_case()) {
    officers = count_owners(edit state, edit tx, case)
    spec saved = state

    // The reply shows this case, so it can't wait for their sweeps. The rules see the clerk's
    // change and these recusals as one.
    prove only_checks(before, saved, today)
    take_off(edit state, tx, officers, id, caller.id, today)
    proof tidying_after_checking(before, saved, state, tx.user_id, today)
    case = access.find_case(state, caller, id, today)  // It may have lost an officer.
  }

  http.json_of(200, views.of_case(caller, id, case, state.ties, today))
}

// Saves a new or changed case, with its new deemed decisions and the events that `by` brought
// about, if anybody did.
pub fn save(
  edit state: State,
  tx: Tx,
  id: Str,
  case: Case,
  events: [Event],
  by: Str?,
  today: Today,
) {
  claim state.cases.differs_only_at(old state.cases, id)
  claim state.cases.row(id) is some(row) and identical(row, case)
  claim state.history.keeps((old state).history)
  claim if not events.is_empty()
      or ((old state).cases.row(id) is some(saved) and history.has_new_default(saved, case)) {
    state.history.length(id) > (old state).history.length(id)
  }

  if state.cases.get(id) is some(saved) {
    for entry in history.deemed_since(saved, case) {
      state.history.append(id, Entry { ..entry, recorded_at: tx.now })
    }
  }

  for event in events {
    state.history.append(id, Entry { event, on: today.day, by, recorded_at: tx.now })
  }

  state.cases.put(id, case)
  set_alarm(edit state, id, case, today)
}

// Has the background job look at a case again when one of its clocks may have run out.
pub fn set_alarm(edit state: State, id: Str, case: Case, today: Today) {
  match case.referrals.filter_map((_, referral) => referral.earliest_lapse()).min() {
    some(day) => state.alarms.put(id, state.calendar.start_of(max(day, today.day + 1)))
    none => state.alarms.remove(id)
  }
}

// Makes a checked case's owners count on all of its business's cases. Returns the officers who have
// a tie to a newly known one, and starts a sweep of each one's cases.
pub fn count_owners(edit state: State, edit tx: Tx, case: Case) -> Set<Text> {
  spec bare_business = case.application.business.bare_id()
  claim every owner in case.owners {
    state.ties.known_owners.has((bare_business, owner.bare_id()))
  }

  claim state.ties.keeps((old state).ties)
  claim every officer: Text {
    if (old state.ties).has_tie_to_new_owner(officer, bare_business, case.owners) {
      result.has(officer) and sweeps.is_ahead(state, tx.user_id, officer)
    }
  }

  officers = state.ties.learn_owners(case.application.business, case.owners)
  for officer in officers {
    sweeps.start(edit state, tx, officer)
    tx.withhold_stored_responses(officer)
  }

  officers
}

// Whether this is one of the agency's officers, who can sign in.
pub fn can_act_for(state: State, officer: Str, agency: Str) -> Bool {
  person = state.people.get(officer) else return false
  person.agency == agency and person.token_hash is not none
}

// Whether an officer may go on having one of a case's referrals.
pub fn may_keep(state: State, officer: Str, case: Case, agency: Str) -> Bool {
  claim result == is_fit(state, officer, case, agency)

  can_act_for(state, officer, agency) and not case.is_tied_to(officer, state.ties)
}

// Returns the agencies whose referral one of these officers has, but may not keep.
fn lost_referrals(state: State, officers: Set<Text>, case: Case) -> Set<Text> {
  claim every agency: Text {
    result.has(agency)
      == (case.referrals.get(agency)?.assignee() is some(officer)
        and officers.has(officer)
        and not is_fit(state, officer, case, agency))
  }

  var agencies = Set<Text>()
  for agency, referral in case.referrals {
    officer = referral.assignee() else continue
    if officers.has(officer) and not may_keep(state, officer, case, agency) { agencies.add(agency) }
  }

  agencies
}

// Takes these officers off those of a case's referrals that they may no longer have.
pub fn take_off(edit state: State, tx: Tx, officers: Set<Text>, id: Str, by: Str?, today: Today) {
  claim state.cases.differs_only_at(old state.cases, id)
  claim every officer in officers { holds_fitly(state, officer, id) }
  claim spares_the_fit(old state, state, today)
  claim only_tidies(old state, state, today)

  saved = state.cases.get(id) else panic("a case is never removed")
  agencies = lost_referrals(state, officers, saved)
  if agencies.is_empty() { return }

  var case = copy saved
  events = case.take_back(agencies, today).map(((agency, officer)) => {
    kind: Kind = if saved.is_tied_to(officer, state.ties) { :recused } else { :unassigned }
    Event { kind, agency, officer }
  })

  // Ties are to the file, which hasn't changed.
  prove every officer: Text {
    case.has_tie(officer, state.ties) == saved.has_tie(officer, state.ties)
  }

  // A default is saved too, or setting the clock back would give the officer the referral again.
  save(edit state, tx, id, case, events, by, today)
}
