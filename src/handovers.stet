// Hands all of an officer's open referrals to a colleague, a batch of cases at a time.
import server/saved_state { Tx }
import ./calendar { Today }
import ./caseloads
import ./cases { Case }
import ./desk
import ./history { Event }
import ./state { State }

pub data Handover { officer: Text, colleague: Text }

pub data Batch {
  moved: Int,
  done_through: Text?,  // the id of the last case that it looked at, or none if no more are left
}

// Hands over the officer's next few cases.
pub fn go_on(edit state: State, tx: Tx, handover: Handover, done_through: Text?) -> Batch {
  limit = caseloads.batch_size(state, handover.officer, done_through)
  ids = caseloads.next_cases(state, handover.officer, done_through, limit)
  moved = hand_over_each(edit state, tx, handover, ids, state.calendar.today(tx.now))
  Batch { moved, done_through: if ids.size < limit { none } else { ids.last() } }
}

fn hand_over_each(edit state: State, tx: Tx, handover: Handover, ids: [Text], today: Today) -> Int {
  var moved = 0
  for id in ids { moved += hand_over_case(edit state, tx, handover, id, today) }
  moved
}

// Returns how many of the case's referrals went to the colleague.
fn hand_over_case(edit state: State, tx: Tx, handover: Handover, id: Str, today: Today) -> Int {
  var case = state.cases.get(id) else panic("a case is never removed")
  case.settle(today)
  var events = List<Event>()
  for agency in case.referrals.keys() {
    if case.referrals[agency].assignee() != handover.officer { continue }
    events.push(hand_over_referral(edit case, agency, handover, state, today))
  }

  if events.is_empty() { return 0 }
  desk.save(edit state, tx, id, case, events, tx.user_id, today)
  events.count(event => event.kind is :assigned)
}

// A referral that the colleague may not have goes to the clerks' queue. If it stayed with an
// officer who is away, nobody would see its time running out.
fn hand_over_referral(
  edit case: Case,
  agency: Str,
  handover: Handover,
  state: State,
  today: Today,
) -> Event {
  Handover { officer, colleague } = handover
  if not desk.may_keep(state, colleague, case, agency)
      or case.referrals[agency].is_appeal_against(colleague) {
    case.unassign(agency)
    return Event { kind: :unassigned, agency, officer }
  }

  case.assign(agency, colleague, state.ties, today) catch _ {
    panic("the referral is open, and the colleague may have it")
  }

  Event { kind: :assigned, agency, officer: colleague }
}
