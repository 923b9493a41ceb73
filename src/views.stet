// What callers are shown of a case.
part privacy

import json { Json }
import time
import ./access { Caller }
import ./calendar { Today, date_of }
import ./cases { Application, Case, Status }
import ./history { Entry, Event, Kind }
import ./parties { Party }
import ./referrals { Decision, Pause, Referral }
import ./terms { Terms, Verdict }
import ./ties { Ties }

pub data CaseView is Json {
  id: Text,
  status: Status,
  applicant: Text,
  filed_on: time.Date,
  licensed_on: time.Date?,
  withdrawn_on: time.Date?,
  license_type: Text,
  description: Text,
  business: Party,
  owners: List<Party>,
  referrals: Map<Text, ReferralView>,
  decided_with_tie: List<Text>?,
}

pub fn of_case(caller: Caller, id: Str, case: Case, ties: Ties, today: Today) -> CaseView {
  claim (result.decided_with_tie is not none) == (caller.role is :clerk | :administrator)
  claim every agency: Text {
    match case.referrals.get(agency) {
      some(referral) => result.referrals.get(agency) == of_referral(caller, agency, referral, today)
      none => not result.referrals.has(agency)
    }
  }

  Application { license_type, description, business } = case.application
  CaseView {
    id,
    status: case.status(),
    applicant: case.applicant,
    filed_on: date_of(case.filed_on),
    licensed_on: if case.ending is some(:licensed(day)) { date_of(day) } else { none },
    withdrawn_on: if case.ending is some(:withdrawn(day)) { date_of(day) } else { none },
    license_type,
    description,
    business,
    owners: case.owners,
    decided_with_tie: if caller.role is :clerk | :administrator {
      case.decided_with_tie(ties)
    } else {
      none
    },
    referrals: Map.of_pairs(
      case.referrals.map(
        (agency, referral) => (copy agency, of_referral(caller, agency, referral, today))
      )
    ),
  }
}

type ReferralStatus is Json = running | paused | approved | refused | stopped

data ReferralView {
  status: ReferralStatus,
  referred_on: time.Date,
  terms: Terms,
  deadline: time.Date?,
  appeal_by: time.Date?,
  officer: Text?,
  requests_made: Int,
  request: RequestView?,
  decision: DecisionView?,
  earlier_decisions: List<DecisionView>,
}

fn of_referral(caller: Caller, agency: Str, referral: Referral, today: Today) -> ReferralView {
  // Whoever may read the letters, or know the staff, is shown them.
  claim if not hides_letters(caller, agency) {
    result.decision?.reason == referral.decision()?.reason
      and if referral.standing is :paused(pause) { result.request?.question == pause.question }
  }

  claim if not hides_staff(caller, agency) {
    result.officer == referral.assignee()
      and result.decision?.officer == referral.decision()?.officer
  }

  claim result.earlier_decisions.size == referral.earlier_decisions.size
  claim every at, made in referral.earlier_decisions {
    shown = result.earlier_decisions[at]
    (hides_letters(caller, agency) or shown.reason == made.reason)
      and (hides_staff(caller, agency) or shown.officer == made.officer)
  }

  ReferralView {
    status: match referral.standing {
      :running(_) => :running
      :paused(_) => :paused
      :stopped => :stopped
      :decided(decision) => if decision.verdict is :approved { :approved } else { :refused }
    },
    referred_on: date_of(referral.referred_on),
    terms: referral.terms,
    deadline: referral.deadline(today.calendar).map(date_of),
    appeal_by: referral.appeal_by(today).map(date_of),
    officer: if caller.sees_staff_of(agency) { referral.assignee() } else { none },
    requests_made: referral.requests_made,
    request: if referral.standing is :paused(pause) {
      of_pause(caller, agency, pause)
    } else {
      none
    },
    decision: referral.decision().map(decision => of_decision(caller, agency, decision)),
    earlier_decisions: referral.earlier_decisions.map(made => of_decision(caller, agency, made)),
  }
}

data RequestView { asked_on: time.Date, days_left: Int, question: Text? }

fn of_pause(caller: Caller, agency: Str, pause: Pause) -> RequestView {
  RequestView {
    asked_on: date_of(pause.asked_on),
    days_left: pause.days_left,
    question: if caller.sees_letters_of(agency) { pause.question } else { none },
  }
}

data DecisionView {
  verdict: Verdict,
  on: time.Date,
  is_deemed: Bool,
  officer: Text?,
  reason: Text?,
}

fn of_decision(caller: Caller, agency: Str, decision: Decision) -> DecisionView {
  DecisionView {
    verdict: decision.verdict,
    on: date_of(decision.on),
    is_deemed: decision.officer is none,
    officer: if caller.sees_staff_of(agency) { decision.officer } else { none },
    reason: if caller.sees_letters_of(agency) { decision.reason } else { none },
  }
}

pub data EntryView is Json {
  event: Kind,
  on: time.Date,
  agency: Text?,
  by: Text?,
  officer: Text?,
  text: Text?,
  recorded_at: Moment?,
}

// Returns none if the caller may not see the entry.
pub fn of_entry(caller: Caller, entry: Entry) -> EntryView? {
  // An officer gets nothing of another agency's, and an applicant nothing about staffing.
  claim (result is none)
    == ((entry.event.agency is some(agency) and hides_letters(caller, agency))
      or (caller.role is :applicant and entry.event.officer is not none))

  claim if result is some(view) {
    (view.event, view.agency) == (entry.event.kind, entry.event.agency)
      and view.text == if hides_text(caller, entry) { none } else { entry.event.text }
      and view.on == date_of(entry.on)
      and view.by
        == if caller.role is :applicant and entry.by != caller.id { none } else { entry.by }
  }

  if entry.event.agency is some(agency) and not caller.sees_letters_of(agency) { return none }
  if entry.event.officer is not none and caller.role is :applicant { return none }

  EntryView {
    event: entry.event.kind,
    on: date_of(entry.on),
    agency: entry.event.agency,
    by: if caller.role is :applicant and entry.by != caller.id { none } else { entry.by },
    officer: entry.event.officer,
    text: if caller.role is :applicant and entry.event.kind is :set_aside {
      none
    } else {
      entry.event.text
    },
    recorded_at: entry.recorded_at,
  }
}
