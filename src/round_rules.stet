// When a new round may replace a decision, whichever route or job starts it. Like clock_rules.stet,
// this judges only what's stored before and after.
import ./calendar { Today }
import ./cases { Case }
import ./referrals { Appeal, Decision, Referral }
import ./ties { Ties }

// Whether the change replaces decisions only by a timely first appeal, or for their officer's tie.
// A default's officer is whoever had the referral when its time ran out.
pub fn allow(was: Case, now: Case, ties: Ties, today: Today) -> Bool {
  claim result == all_justified(was, now, ties, today)

  for agency, referral in now.referrals {
    earlier = was.referrals.get(agency) else continue
    if referral.round() == earlier.round() and referral.appealed == earlier.appealed { continue }
    replaced = referral.earlier_decisions.get(earlier.round()) else return false
    has_cause = if referral.appealed == earlier.appealed {
      (replaced.officer else earlier.officer_on_record()) is some(officer)
        and now.is_tied_to(officer, ties)
    } else {
      is_timely_first_appeal(earlier, referral, replaced, today)
    }

    if not has_cause or now.ending is not none { return false }
  }

  true
}

pub spec fn all_justified(was: Case, now: Case, ties: Ties, today: Today) -> Bool {
  every agency, referral in now.referrals {
    if was.referrals.get(agency) is some(earlier)
        and (referral.round() != earlier.round() or referral.appealed != earlier.appealed) {
      now.ending is none
        and referral.earlier_decisions.get(earlier.round()) is some(replaced)
        and if referral.appealed == earlier.appealed {
          (replaced.officer else earlier.officer_on_record()) is some(officer)
            and now.has_tie(officer, ties)
        } else {
          appeals_in_time(earlier, referral, replaced, today)
        }
    }
  }
}

// The appeal has to name whoever refused, since Referral's claims keep that officer from it.
fn is_timely_first_appeal(was: Referral, now: Referral, replaced: Decision, today: Today) -> Bool {
  claim result == appeals_in_time(was, now, replaced, today)

  days = was.terms.appeal_days else return false
  replaced.verdict is :refused
    and was.appealed is none
    and now.appealed == Appeal { refused_by: replaced.officer }
    and today.calendar.count_days(was.terms.counting, replaced.on, today.day - 1) < days
}

spec fn appeals_in_time(was: Referral, now: Referral, replaced: Decision, today: Today) -> Bool {
  days = was.terms.appeal_days else return false
  replaced.verdict is :refused
    and was.appealed is none
    and now.appealed == Appeal { refused_by: replaced.officer }
    and today.calendar.counted(was.terms.counting, replaced.on, today.day - 1) < days
}
