// Hands all of an officer's open referrals to a colleague, a batch of cases at a time.
part handover_proofs

import server/http { SignedIn }
import server/saved_state { Tx }
import ./access
import ./calendar { Today }
import ./caseloads
import ./cases { Case }
import ./desk
import ./history { Event }
import ./referrals { Referral }
import ./state { State, database }

pub data Handover { officer: Text, colleague: Text } where officer != colleague

data Batch {
  moved: Int,           // how many of this batch's referrals the colleague got
  done_through: Text?,  // the id of the last case that it looked at, or none if no more are left
}

// Returns how many referrals the colleague got. A caseload can be more than one change holds, so
// each batch is a change of its own, and the last also saves that total under the receipt.
pub fn run(clerk: SignedIn<Text>, handover: Handover, receipt: Str) -> Int {
  var total = 0, done_through: Text? = none
  loop {
    saved = database.change(clerk, (state, tx) => {
      _ = access.permit(state, tx.user_id, :handle_case)
      batch = go_on(edit state, tx, handover, done_through)
      if batch.done_through is none { state.handovers.insert(receipt, total + batch.moved) }
      batch
    })

    total += saved.moved
    done_through = saved.done_through
    if done_through is none { return total }
  }
}

// Hands over the officer's next few cases.
fn go_on(edit state: State, tx: Tx, handover: Handover, done_through: Text?) -> Batch {
  spec today = (old state).calendar.today(tx.now)
  claim only_hands_over(old state, state, handover, today)

  // It skips no case.
  claim every id: Text {
    is_left = if done_through is some(last) { last < id } else { true }
    is_for_later = result.done_through is some(reached) and reached < id
    not is_left or is_for_later or is_relieved(state, handover.officer, id, today)
  }

  limit = caseloads.batch_size(state, handover.officer, done_through)
  ids = caseloads.next_cases(state, handover.officer, done_through, limit)
  moved = hand_over_each(edit state, tx, handover, ids, state.calendar.today(tx.now))
  is_last = caseloads.next_cases(state, handover.officer, ids.last(), 1).is_empty()
  Batch { moved, done_through: if is_last { none } else { ids.last() } }
}

fn hand_over_each(edit state: State, tx: Tx, handover: Handover, ids: [Text], today: Today) -> Int {
  claim only_hands_over(old state, state, handover, today)
  claim every id: Text {
    if ids.has(id) or is_relieved(old state, handover.officer, id, today) {
      is_relieved(state, handover.officer, id, today)
    }
  }

  claim if state.people.row(tx.user_id)?.role == :clerk {
    desk.all_fair(old state, state, tx.user_id, today)
  }

  var moved = 0
  for id in ids {
    spec so_far = state
    moved += hand_over_case(edit state, tx, handover, id, today)
    proof handing_over_adds_up(old state, so_far, state, handover, today)
  }

  proof handing_over_is_fair(old state, state, handover, tx.user_id, today)
  moved
}

// Returns how many of the case's referrals went to the colleague.
fn hand_over_case(edit state: State, tx: Tx, handover: Handover, id: Str, today: Today) -> Int {
  claim state.cases.differs_only_at(old state.cases, id)
  claim only_hands_over(old state, state, handover, today)
  claim is_relieved(state, handover.officer, id, today)

  var case = state.cases.get(id) else panic("a case is never removed")
  case.settle(today)
  events = hand_over_referrals(edit case, handover, state, today)
  if events.is_empty() { return 0 }
  desk.save(edit state, tx, id, case, events, tx.user_id, today)
  events.count(event => event.kind is :assigned)
}

fn hand_over_referrals(
  edit case: Case,
  handover: Handover,
  state: State,
  today: Today,
) -> List<Event> {
  spec was = old case
  claim case.has_file_of(was) and every agency, _ in was.referrals { case.referrals.has(agency) }
  claim every agency, referral in case.referrals {
    was.referrals.get(agency) is some(earlier)
      and if earlier.assignee() == handover.officer {
        referral.is_handed_from(earlier, heir(state, handover, was, agency))
          and not result.is_empty()
      } else {
        referral == earlier
      }
  }

  var events = List<Event>()
  agencies = case.referrals.keys()
  for at, agency in agencies {
    invariant every key, referral in case.referrals {
      was.referrals.get(key) is some(earlier)
        and if earlier.assignee() == handover.officer and agencies[..at].has(key) {
          referral.is_handed_from(earlier, heir(state, handover, was, key))
            and not events.is_empty()
        } else {
          referral == earlier
        }
    }

    if case.referrals[agency].assignee() != handover.officer { continue }
    prove heir(state, handover, case, agency) == heir(state, handover, was, agency)
    events.push(hand_over_referral(edit case, agency, handover, state, today))
  }

  events
}

// A referral that the colleague may not have goes to the clerks' queue. If it stayed with an
// officer who is away, nobody would see its time running out.
fn hand_over_referral(
  edit case: Case,
  agency: Str,
  handover: Handover,
  state: State,
  today: Today,
) -> Event {
  claim case.differs_only_at(old case, agency)
  claim (old case).referrals.get(agency) is some(was)
    and case.referrals[agency].is_handed_from(was, heir(state, handover, old case, agency))

  Handover { officer, colleague } = handover
  if not desk.may_keep(state, colleague, case, agency)
      or case.referrals[agency].is_appeal_against(colleague) {
    case.unassign(agency)
    return Event { kind: :unassigned, agency, officer }
  }

  case.assign(agency, colleague, state.ties, today) catch _ {
    panic("the referral is open, and the colleague may have it")
  }

  Event { kind: :assigned, agency, officer: colleague }
}
