// What callers are shown of a case.
import json { Json }
import time
import ./calendar { Today, date_of }
import ./cases { Application, Case, Status }
import ./history { Entry, Kind }
import ./parties { Party }
import ./referrals { Decision, Referral }
import ./terms { Terms, Verdict }

pub data CaseView is Json {
  id: Text,
  status: Status,
  applicant: Text,
  filed_on: time.Date,
  license_type: Text,
  description: Text,
  business: Party,
  owners: List<Party>,
  referrals: Map<Text, ReferralView>,
}

pub fn of_case(id: Str, case: Case, today: Today) -> CaseView {
  Application { license_type, description, business } = case.application
  CaseView {
    id,
    status: case.status(),
    applicant: case.applicant,
    filed_on: date_of(case.filed_on),
    license_type,
    description,
    business,
    owners: case.owners,
    referrals: Map.of_pairs(
      case.referrals.map((agency, referral) => (copy agency, of_referral(referral, today)))
    ),
  }
}

type ReferralStatus is Json = running | approved | refused

data ReferralView {
  status: ReferralStatus,
  referred_on: time.Date,
  terms: Terms,
  deadline: time.Date?,
  decision: DecisionView?,
}

fn of_referral(referral: Referral, today: Today) -> ReferralView {
  ReferralView {
    status: match referral.standing {
      :running(_) => :running
      :decided(decision) => if decision.verdict is :approved { :approved } else { :refused }
    },
    referred_on: date_of(referral.referred_on),
    terms: referral.terms,
    deadline: referral.deadline(today.calendar).map(date_of),
    decision: referral.decision().map(of_decision),
  }
}

data DecisionView { verdict: Verdict, on: time.Date, is_deemed: Bool }

fn of_decision(decision: Decision) -> DecisionView {
  DecisionView {
    verdict: decision.verdict,
    on: date_of(decision.on),
    is_deemed: decision.officer is none,
  }
}

pub data EntryView is Json {
  event: Kind,
  on: time.Date,
  agency: Text?,
  by: Text?,
  text: Text?,
  recorded_at: Moment?,
}

pub fn of_entry(entry: Entry) -> EntryView {
  EntryView {
    event: entry.event.kind,
    on: date_of(entry.on),
    agency: entry.event.agency,
    by: entry.by,
    text: entry.event.text,
    recorded_at: entry.recorded_at,
  }
}
