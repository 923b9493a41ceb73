// What each role may not see of a case, and proofs that its views don't depend on it. This doesn't
// use the tests in access.stet, or a slip there would change the rule along with the code.
part of views

// An officer may not read what another agency and the applicant have written to each other.
spec fn hides_letters(caller: Caller, agency: Text) -> Bool {
  caller.role is :officer and caller.agency != agency
}

// Nor may they know its staff, and an applicant may not know any agency's.
spec fn hides_staff(caller: Caller, agency: Text) -> Bool {
  caller.role is :applicant or hides_letters(caller, agency)
}

// The reason for a setting aside may say whose tie it was.
spec fn hides_text(caller: Caller, entry: Entry) -> Bool {
  caller.role is :applicant and entry.event.kind is :set_aside
}

spec fn read_alike(caller: Caller, agency: Text, x: Decision, y: Decision) -> Bool {
  (x.verdict, x.on, x.officer is none) == (y.verdict, y.on, y.officer is none)
    and (hides_staff(caller, agency) or x.officer == y.officer)
    and (hides_letters(caller, agency) or x.reason == y.reason)
}

// Whether two referrals differ only in the letters and staff that are hidden from the caller.
spec fn look_alike(caller: Caller, agency: Text, a: Referral, b: Referral) -> Bool {
  (a.terms, a.referred_on, a.requests_made) == (b.terms, b.referred_on, b.requests_made)
    and (a.appealed is none) == (b.appealed is none)
    and (hides_staff(caller, agency) or a.assignee() == b.assignee())
    and a.earlier_decisions.size == b.earlier_decisions.size
    and (every at, x in a.earlier_decisions {
      read_alike(caller, agency, x, b.earlier_decisions[at])
    })
    and match (a.standing, b.standing) {
      (:paused(x), :paused(y)) => (x.asked_on, x.days_left) == (y.asked_on, y.days_left)
        and (hides_letters(caller, agency) or x.question == y.question)
      (:decided(x), :decided(y)) => read_alike(caller, agency, x, y)
      (x, y) => x == y
    }
}

// An applicant or an officer is shown the same case whatever the hidden letters say, whoever the
// hidden staff are, and whatever ties anyone has. This covers any field that a view gains later.
pub proof fn case_hides_secrets(
  caller: Caller,
  id: Text,
  a: Case,
  b: Case,
  ties_a: Ties,
  ties_b: Ties,
  today: Today,
) {
  require caller.role is :applicant | :officer
  require a.has_file_of(b)
  require every agency, _ in b.referrals { a.referrals.has(agency) }
  require every agency, referral in a.referrals {
    b.referrals.get(agency) is some(other) and look_alike(caller, agency, referral, other)
  }

  claim if of_case(caller, id, a, ties_a, today) returns first {
    if of_case(caller, id, b, ties_b, today) returns second {
      first == CaseView { ..second, referrals: first.referrals }
        and every agency: Text { first.referrals.get(agency) == second.referrals.get(agency) }
    }
  }

  same_verdicts_same_status(a, b)
  prove every agency, referral in a.referrals {
    if of_referral(caller, agency, referral, today) returns first {
      if of_referral(caller, agency, b.referrals[agency], today) returns second { first == second }
    }
  } by {
    // Each referral looks the same in both, so the whole case does.
    referral_hides_secrets(caller, agency, referral, b.referrals[agency], today)
  }
}

proof fn referral_hides_secrets(
  caller: Caller,
  agency: Text,
  a: Referral,
  b: Referral,
  today: Today,
) {
  require look_alike(caller, agency, a, b)

  claim if of_referral(caller, agency, a, today) returns first {
    if of_referral(caller, agency, b, today) returns second { first == second }
  }
}

proof fn same_verdicts_same_status(a: Case, b: Case) {
  require a.ending == b.ending
  require every agency, _ in b.referrals { a.referrals.has(agency) }
  require every agency, referral in a.referrals {
    b.referrals.get(agency) is some(other)
      and referral.decision()?.verdict == other.decision()?.verdict
  }

  claim a.status() == b.status()
}

// An applicant is shown the same entry whichever of the staff made it.
pub proof fn history_hides_staff(caller: Caller, entry: Entry, other: Text) {
  require caller.role is :applicant and entry.by != caller.id and other != caller.id

  claim of_entry(caller, entry) == of_entry(caller, Entry { ..entry, by: other })
}

// An applicant is shown the same setting aside whatever its reason was.
pub proof fn history_hides_tie(caller: Caller, entry: Entry, other: Text?) {
  require caller.role is :applicant and entry.event.kind is :set_aside

  claim of_entry(caller, entry)
    == of_entry(caller, Entry { ..entry, event: Event { ..entry.event, text: other } })
}
