// The one path by which a case is changed: find it, change it, and record what happened.
part desk_proofs

import server/http { Response }
import server/saved_state { Tx }
import ./access { Action, Caller }
import ./calendar { Today }
import ./cases { Case }
import ./clock_rules
import ./history { Entry, Event, Kind }
import ./people { Person }
import ./refusals { Refusal }
import ./role_rules { Actor }
import ./state { State }
import ./views

// What a change to a case can go by.
pub data Context { state: read State, caller: Caller, today: read Today }

// Applies `change` to a case that the user may see, if their role allows the action, and responds
// with the case as it then is. `change` returns the events for its history. Each route opens the
// write itself, so that the proof of the store's rules knows which action it passes.
pub fn change_case(
  edit state: State,
  edit tx: Tx,
  id: Str,
  action: Action,
  change: pure fn(edit Case, Context) -> List<Event> fails Refusal,
) -> Response {
  caller = access.permit(state, tx.user_id, action)
  today = state.calendar.today(tx.now)
  var case = access.find_case(state, caller, id, today)
  spec settled = case
  events = change(edit case, Context { state, caller, today }) catch refusal {
    fail refusal.to_error()
  }

  spec before = state
  proof settling_first_is_fair(
    state.cases.row(id) else settled,
    settled,
    case,
    tx.user_id,
    state,
    today,
  )
  save(edit state, tx, id, case, events, today)
  if events.any(event => event.checks_case()) {
    spec saved = state

    // The rules see the clerk's change and the recusals that follow from it as one.
    prove only_checks(before, saved, today)
    count_owners(edit state, edit tx, case, today)
    proof tidying_after_checking(before, saved, state, today)
    case = access.find_case(state, caller, id, today)  // It may have lost an officer.
  }

  http.json_of(200, views.of_case(caller, id, case, state.ties, today))
}

// Saves a new or changed case, with its new deemed decisions and what the change's user did to it.
pub fn save(edit state: State, tx: Tx, id: Str, case: Case, events: [Event], today: Today) {
  claim state.cases.differs_only_at(old state.cases, id)
  claim state.cases.row(id) is some(row) and identical(row, case)
  claim state.history.keeps((old state).history)
  claim if not events.is_empty()
      or ((old state).cases.row(id) is some(saved) and history.has_new_default(saved, case)) {
    state.history.length(id) > (old state).history.length(id)
  }

  if state.cases.get(id) is some(saved) {
    for entry in history.deemed_since(saved, case) {
      state.history.append(id, Entry { ..entry, recorded_at: tx.now })
    }
  }

  by: Text? = if tx.user_id.is_empty() { none } else { tx.user_id }
  for event in events {
    state.history.append(id, Entry { event, on: today.day, by, recorded_at: tx.now })
  }

  state.cases.put(id, case)
  set_alarm(edit state, id, case, today)
}

// Has the background job look at a case again when one of its clocks may have run out.
pub fn set_alarm(edit state: State, id: Str, case: Case, today: Today) {
  match case.referrals.filter_map((_, referral) => referral.earliest_lapse()).min() {
    some(day) => state.alarms.put(id, state.calendar.start_of(max(day, today.day + 1)))
    none => state.alarms.remove(id)
  }
}

// Makes a checked case's owners count on all of its business's cases, and takes any officer who has
// a tie to one of them off those cases.
pub fn count_owners(edit state: State, edit tx: Tx, case: Case, today: Today) {
  spec business_id = Text(case.application.business.id)
  claim every owner in case.owners { state.ties.known_owners.has((business_id, Text(owner.id))) }
  claim state.ties.keeps((old state).ties)
  claim every id: Text {
    every officer: Text {
      if state.cases.row(id) is some(other)
          and other.application.business.id == case.application.business.id
          and (old state.ties).has_tie_to_new_owner(officer, business_id, case.owners) {
        not holds(officer, other)
      }
    }
  }

  claim spares_the_untied(old state, state, today)
  claim only_tidies(old state, state, today)

  business = case.application.business
  officers = state.ties.learn_owners(business, case.owners)
  if officers.is_empty() { return }

  ids = state.cases.all_with_key(it => it.assigned_business, Text(business.id)).keys()
  take_off(edit state, tx, officers, ids, :recused, today)
  for officer in officers { tx.withhold_stored_responses(officer) }
}

// Takes an officer off each of their open cases that they have a tie to.
pub fn recuse(edit state: State, tx: Tx, officer: Str, today: Today) {
  claim every id: Text {
    if state.cases.row(id) is some(case) and case.has_tie(officer, state.ties) {
      not holds(officer, case)
    }
  }

  claim spares_the_untied(old state, state, today)
  claim only_tidies(old state, state, today) and all_fair(old state, state, tx.user_id, today)

  ids = assigned_to(state, officer).filter(id => is_tied(state, officer, id))
  take_off(edit state, tx, Set.of([Text(officer)]), ids, :recused, today)
  proof tidying_is_fair(old state, state, tx.user_id, today)
}

fn is_tied(state: State, officer: Str, id: Str) -> Bool {
  state.cases.get(id) is some(case) and case.is_tied_to(officer, state.ties)
}

// Saves someone who has lost their token or changed agency, and takes them off all of their cases.
pub fn release(edit state: State, tx: Tx, officer: Str, person: Person, today: Today) {
  claim state.people.differs_only_at(old state.people, officer)
    and state.people.row(officer) == person
  claim every id: Text {
    if state.cases.row(id) is some(case) { not holds(officer, case) }
  }

  claim only_tidies(old state, state, today) and all_fair(old state, state, tx.user_id, today)

  state.people.put(officer, person)
  ids = assigned_to(state, officer)
  take_off(edit state, tx, Set.of([Text(officer)]), ids, :unassigned, today)
  proof tidying_is_fair(old state, state, tx.user_id, today)
}

fn assigned_to(state: State, officer: Str) -> List<Text> {
  state.cases.all_with_key(it => it.assignee, officer).keys()
}

fn take_off(edit state: State, tx: Tx, officers: Set<Text>, ids: [Text], why: Kind, today: Today) {
  claim only_tidies(old state, state, today)
  claim every id: Text {
    match ((old state).cases.row(id), state.cases.row(id)) {
      (some(was), some(case)) => if ids.has(id) {
        case.is_taken_back_from(was, officers, today)
      } else {
        identical(case, was)
      }
      (was, case) => was is none and case is none
    }
  }

  for id in ids {
    saved = state.cases.get(id) else panic("a case is never removed")
    var case = copy saved
    events = case.take_back(officers, today)
      .map(((agency, officer)) => Event { kind: why, agency, officer })

    // A default is saved too, or setting the clock back would give the officer the referral again.
    if not events.is_empty() or case != saved { save(edit state, tx, id, case, events, today) }
  }
}
