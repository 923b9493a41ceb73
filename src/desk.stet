// The one path by which a case is changed: find it, change it, and record what happened.
import server/http { Request, Response, SignedIn }
import server/saved_state { Tx }
import ./access { Action, Caller }
import ./calendar { Today }
import ./cases { Case }
import ./history { Entry, Event, Kind }
import ./refusals { Refusal }
import ./state { State, database }
import ./views

// What a change to a case can go by.
pub data Context { state: read State, caller: Caller, today: read Today }

// Applies `change` to a case that the user may see, if their role allows the action, and responds
// with the case as it then is. `change` returns the events for its history.
pub fn change_case(
  user: SignedIn<Text>,
  request: Request,
  id: Str,
  action: Action,
  change: pure fn(edit Case, Context) -> List<Event> fails Refusal,
) -> Response {
  database.write(request, user, (state, tx) => {
    caller = access.permit(state, tx.user_id, action)
    today = state.calendar.today(tx.now)
    var case = access.find_case(state, caller, id, today)
    events = change(edit case, Context { state, caller, today }) catch refusal {
      fail refusal.to_error()
    }

    save(edit state, tx, id, case, events)
    if events.any(event => event.checks_case()) {
      count_owners(edit state, edit tx, case)
      case = access.find_case(state, caller, id, today)  // It may have lost an officer.
    }

    http.json_of(200, views.of_case(caller, id, case, state.ties, today))
  })
}

// Saves a new or changed case, with its new deemed decisions and what the change's user did to it.
pub fn save(edit state: State, tx: Tx, id: Str, case: Case, events: [Event]) {
  today = state.calendar.today(tx.now)
  if state.cases.get(id) is some(saved) {
    for entry in history.deemed_since(saved, case) {
      state.history.append(id, Entry { ..entry, recorded_at: tx.now })
    }
  }

  by: Text? = if tx.user_id.is_empty() { none } else { tx.user_id }
  for event in events {
    state.history.append(id, Entry { event, on: today.day, by, recorded_at: tx.now })
  }

  state.cases.put(id, case)
  match case.referrals.filter_map((_, referral) => referral.earliest_lapse()).min() {
    some(day) => state.alarms.put(id, state.calendar.start_of(max(day, today.day + 1)))
    none => state.alarms.remove(id)
  }
}

// Makes a checked case's owners count on all of its business's cases, and takes any officer who has
// a tie to one of them off those cases.
pub fn count_owners(edit state: State, edit tx: Tx, case: Case) {
  business = case.application.business
  officers = state.ties.learn_owners(business, case.owners)
  if officers.is_empty() { return }

  cases = state.cases.all_with_key(it => it.assigned_business, Text(business.id)).to_list()
  take_off(edit state, tx, officers, cases, :recused)
  for officer in officers { tx.withhold_stored_responses(officer) }
}

// Takes an officer off each of their open cases that they have a tie to.
pub fn recuse(edit state: State, tx: Tx, officer: Str) {
  tied = assigned_to(state, officer).filter(((_, case)) => case.is_tied_to(officer, state.ties))
  take_off(edit state, tx, Set.of([Text(officer)]), tied, :recused)
}

// Takes an officer off all of their open cases.
pub fn release(edit state: State, tx: Tx, officer: Str) {
  take_off(edit state, tx, Set.of([Text(officer)]), assigned_to(state, officer), :unassigned)
}

fn assigned_to(state: State, officer: Str) -> List<(Text, Case)> {
  state.cases.all_with_key(it => it.assignee, officer).to_list()
}

fn take_off(edit state: State, tx: Tx, officers: Set<Text>, cases: [(Text, Case)], why: Kind) {
  today = state.calendar.today(tx.now)
  for (id, saved) in cases {
    var case = copy saved
    case.settle(today)
    var events = List<Event>()
    for agency, _ in saved.referrals {
      officer = case.referrals[agency].assignee() else continue
      if officers.has(officer) {
        case.unassign(agency)
        events.push(Event { kind: why, agency, officer })
      }
    }

    if not events.is_empty() { save(edit state, tx, id, case, events) }
  }
}
