// The one path by which a case is changed: find it, change it, and record what happened.
import server/http { Request, Response, SignedIn }
import server/saved_state { Tx }
import ./access { Action, Caller }
import ./calendar { Today }
import ./cases { Case }
import ./history { Entry, Event, Kind }
import ./refusals { Refusal }
import ./state { State, database }
import ./views

// What a change to a case can go by.
pub data Context { state: read State, caller: Caller, today: read Today }

// Applies `change` to a case that the user may see, if their role allows the action, and responds
// with the case as it then is. `change` returns the events for its history.
pub fn change_case(
  user: SignedIn<Text>,
  request: Request,
  id: Str,
  action: Action,
  change: pure fn(edit Case, Context) -> List<Event> fails Refusal,
) -> Response {
  database.write(request, user, (state, tx) => {
    caller = access.permit(state, tx.user_id, action)
    today = state.calendar.today(tx.now)
    var case = access.find_case(state, caller, id, today)
    events = change(edit case, Context { state, caller, today }) catch refusal {
      fail refusal.to_error()
    }

    save(edit state, tx, id, case, events)
    if events.any(event => event.checks_case()) {
      count_owners(edit state, edit tx, case)
      case = access.find_case(state, caller, id, today)  // It may have lost an officer.
    }

    http.json_of(200, views.of_case(caller, id, case, state.ties, today))
  })
}

// Saves a new or changed case, with its new deemed decisions and what the change's user did to it.
pub fn save(edit state: State, tx: Tx, id: Str, case: Case, events: [Event]) {
  claim state.cases.differs_only_at(old state.cases, id)
  claim state.cases.row(id) is some(row) and identical(row, case)

  today = state.calendar.today(tx.now)
  if state.cases.get(id) is some(saved) {
    for entry in history.deemed_since(saved, case) {
      state.history.append(id, Entry { ..entry, recorded_at: tx.now })
    }
  }

  by: Text? = if tx.user_id.is_empty() { none } else { tx.user_id }
  for event in events {
    state.history.append(id, Entry { event, on: today.day, by, recorded_at: tx.now })
  }

  state.cases.put(id, case)
  match case.referrals.filter_map((_, referral) => referral.earliest_lapse()).min() {
    some(day) => state.alarms.put(id, state.calendar.start_of(max(day, today.day + 1)))
    none => state.alarms.remove(id)
  }
}

// Whether an officer has one of a case's open referrals.
spec fn holds(officer: Text, case: Case) -> Bool {
  any _, referral in case.referrals { referral.assignee() == officer }
}

// Whether each referral that's in time is just as it was, unless its officer has a tie to the case.
spec fn spares_the_untied(before: State, after: State, today: Today) -> Bool {
  every id: Text {
    if before.cases.row(id) is some(was) {
      after.cases.row(id) is some(case) and every agency, referral in was.referrals {
        case.referrals.get(agency) == referral
          or referral.is_out_of_time(today)
          or (referral.assignee() is some(officer) and case.has_tie(officer, after.ties))
      }
    }
  }
}

// Makes a checked case's owners count on all of its business's cases, and takes any officer who has
// a tie to one of them off those cases.
pub fn count_owners(edit state: State, edit tx: Tx, case: Case) {
  spec business_id = Text(case.application.business.id)
  claim case.owners.all(owner => state.ties.knows_owner(case.application.business, owner))
  claim every id: Text {
    every officer: Text {
      if state.cases.row(id) is some(other)
          and other.application.business.id == case.application.business.id
          and (old state.ties).has_tie_to_new_owner(officer, business_id, case.owners) {
        not holds(officer, other)
      }
    }
  }

  claim spares_the_untied(old state, state, state.calendar.today(tx.now))

  business = case.application.business
  officers = state.ties.learn_owners(business, case.owners)
  if officers.is_empty() { return }

  ids = state.cases.all_with_key(it => it.assigned_business, Text(business.id)).keys()
  take_off(edit state, tx, officers, ids, :recused)
  for officer in officers { tx.withhold_stored_responses(officer) }
}

// Takes an officer off each of their open cases that they have a tie to.
pub fn recuse(edit state: State, tx: Tx, officer: Str) {
  claim every id: Text {
    if state.cases.row(id) is some(case) and case.has_tie(officer, state.ties) {
      not holds(officer, case)
    }
  }

  claim spares_the_untied(old state, state, state.calendar.today(tx.now))

  ids = assigned_to(state, officer).filter(id => is_tied(state, officer, id))
  take_off(edit state, tx, Set.of([Text(officer)]), ids, :recused)
}

fn is_tied(state: State, officer: Str, id: Str) -> Bool {
  state.cases.get(id) is some(case) and case.is_tied_to(officer, state.ties)
}

// Takes an officer off all of their open cases.
pub fn release(edit state: State, tx: Tx, officer: Str) {
  claim every id: Text {
    if state.cases.row(id) is some(case) { not holds(officer, case) }
  }

  take_off(edit state, tx, Set.of([Text(officer)]), assigned_to(state, officer), :unassigned)
}

fn assigned_to(state: State, officer: Str) -> List<Text> {
  state.cases.all_with_key(it => it.assignee, officer).keys()
}

fn take_off(edit state: State, tx: Tx, officers: Set<Text>, ids: [Text], why: Kind) {
  claim every id: Text {
    match ((old state).cases.row(id), state.cases.row(id)) {
      (some(was), some(case)) => if ids.has(id) {
        case.is_taken_back_from(was, officers, state.calendar.today(tx.now))
      } else {
        identical(case, was)
      }
      (was, case) => was is none and case is none
    }
  }

  today = state.calendar.today(tx.now)
  for id in ids {
    saved = state.cases.get(id) else panic("a case is never removed")
    var case = copy saved
    events = case.take_back(officers, today)
      .map(((agency, officer)) => Event { kind: why, agency, officer })

    // A default is saved too, or setting the clock back would give the officer the referral again.
    if not events.is_empty() or case != saved { save(edit state, tx, id, case, events) }
  }
}
