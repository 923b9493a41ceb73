// When a new round may replace a decision, whichever route or job starts it. Like clock_rules.stet,
// this judges only what's stored before and after.
import ./cases { Case }
import ./ties { Ties }

// Whether each decision that the change replaces is one that may be.
pub fn allow(was: Case, now: Case, ties: Ties) -> Bool {
  claim result == all_justified(was, now, ties)

  for agency, referral in now.referrals {
    earlier = was.referrals.get(agency) else continue
    if referral.round() == earlier.round() { continue }
    officer = referral.decision_in(earlier.round())?.officer else return false
    if now.ending is not none or not now.is_tied_to(officer, ties) { return false }
  }

  true
}

pub spec fn all_justified(was: Case, now: Case, ties: Ties) -> Bool {
  every agency, referral in now.referrals {
    if was.referrals.get(agency) is some(earlier) and referral.round() != earlier.round() {
      now.ending is none
        and referral.decision_in(earlier.round())?.officer is some(officer)
        and now.has_tie(officer, ties)
    }
  }
}
