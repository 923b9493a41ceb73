// The terms of handovers.stet's claims, and what follows from them.
part of handovers

// Who should get one of the officer's referrals: the colleague if they may have it, or else nobody.
spec fn heir(state: State, handover: Handover, case: Case, agency: Text) -> Text? {
  if desk.is_fit(state, handover.colleague, case, agency)
      and case.referrals.get(agency)?.appealed?.refused_by != handover.colleague {
    handover.colleague
  } else {
    none
  }
}

// Whether an officer has none of this case's referrals, apart from any that are out of time.
pub spec fn is_relieved(state: State, officer: Text, id: Text, today: Today) -> Bool {
  case = state.cases.row(id) else return true
  every _, referral in case.referrals {
    referral.assignee() != officer or referral.is_out_of_time(today)
  }
}

// Whether nothing has happened since `was`, except that referrals may have lapsed, and the
// officer's may have gone to their heirs.
spec fn is_handed_over(
  was: Case,
  now: Case,
  state: State,
  handover: Handover,
  today: Today,
) -> Bool {
  now.has_file_of(was)
    and (every agency, _ in was.referrals { now.referrals.has(agency) })
    and every agency, referral in now.referrals {
      was.referrals.get(agency) is some(earlier)
        and (referral == earlier
          or referral.is_settled_from(earlier, today)
          or (earlier.assignee() == handover.officer
            and not earlier.is_out_of_time(today)
            and referral.is_handed_from(earlier, heir(state, handover, was, agency))))
    }
}

// Whether that's true of every case, and each that changed has more history.
pub spec fn only_hands_over(before: State, after: State, handover: Handover, today: Today) -> Bool {
  identical(after.people, before.people)
    and identical(after.ties, before.ties)
    and after.history.keeps(before.history)
    and every id: Text {
      match (before.cases.row(id), after.cases.row(id)) {
        (some(was), some(case)) => is_handed_over(was, case, before, handover, today)
          and (identical(case, was) or after.history.length(id) > before.history.length(id))
        (was, case) => was is none and case is none
      }
    }
}

proof fn handing_over_adds_up(
  first: State,
  second: State,
  third: State,
  handover: Handover,
  today: Today,
) {
  require only_hands_over(first, second, handover, today)
  require only_hands_over(second, third, handover, today)

  claim only_hands_over(first, third, handover, today)

  prove every id: Text {
    if first.cases.row(id) is some(was) and second.cases.row(id) is some(case) {
      every agency: Text {
        heir(second, handover, case, agency) == heir(first, handover, was, agency)
      }
    }
  }
}

proof fn handing_over_is_fair(
  before: State,
  after: State,
  handover: Handover,
  user: Text,
  today: Today,
) {
  require only_hands_over(before, after, handover, today)

  claim if after.people.row(user)?.role == :clerk { desk.all_fair(before, after, user, today) }
}

// What a handover must never do to any referral, whoever has it.
pub proof fn handing_over_does_no_harm(
  before: State,
  after: State,
  handover: Handover,
  today: Today,
  id: Text,
  agency: Text,
  was: Referral,
) {
  require only_hands_over(before, after, handover, today)
  require before.cases.row(id)?.referrals.get(agency) == was

  // It keeps its deadline, pause, count of requests and decisions. A default that had already taken
  // effect may be saved.
  claim after.cases.row(id)?.referrals.get(agency) is some(now)
    and (now.standing == was.standing or now.is_settled_from(was, today))
    and now.terms == was.terms
    and now.requests_made == was.requests_made
    and now.earlier_decisions == was.earlier_decisions

  // It isn't given to anyone who couldn't sign in and work on it.
  claim if after.cases.row(id) is some(case)
      and case.referrals.get(agency)?.assignee() is some(assignee)
      and was.assignee() != assignee {
    desk.is_fit(after, assignee, case, agency)
  }
}
