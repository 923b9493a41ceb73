// The terms of desk.stet's claims, and the lemmas that lead from those to the store's rules.
part of desk

// Whether an officer works for the agency, can sign in, and has no tie to the case.
pub spec fn is_fit(state: State, officer: Text, case: Case, agency: Text) -> Bool {
  state.people.row(officer) is some(person)
    and person.agency == agency
    and person.token_hash is not none
    and not case.has_tie(officer, state.ties)
}

// Whether an officer is fit for each open referral of this case that they have.
pub spec fn holds_fitly(state: State, officer: Text, id: Text) -> Bool {
  case = state.cases.row(id) else return true
  every agency, referral in case.referrals {
    if referral.assignee() == officer { is_fit(state, officer, case, agency) }
  }
}

// Whether each referral that's in time is just as it was, unless its officer isn't fit for it.
pub spec fn spares_the_fit(before: State, after: State, today: Today) -> Bool {
  every id: Text {
    if before.cases.row(id) is some(was) {
      after.cases.row(id) is some(case) and every agency, referral in was.referrals {
        case.referrals.get(agency) == referral
          or referral.is_out_of_time(today)
          or (referral.assignee() is some(officer) and not is_fit(before, officer, was, agency))
      }
    }
  }
}

// Whether cases have only lapsed or lost officers, and each that did has more history.
pub spec fn only_tidies(before: State, after: State, today: Today) -> Bool {
  after.history.keeps(before.history) and every id: Text {
    match (before.cases.row(id), after.cases.row(id)) {
      (some(was), some(case)) => case.is_tidied_from(was, today)
        and (identical(case, was) or after.history.length(id) > before.history.length(id))
      (was, case) => was is none and case is none
    }
  }
}

pub proof fn tidying_adds_up(first: State, second: State, third: State, today: Today) {
  require only_tidies(first, second, today), only_tidies(second, third, today)

  claim only_tidies(first, third, today)
}

// Whether cases have only been tidied, or have gained owners or referrals that start today.
spec fn only_checks(before: State, after: State, today: Today) -> Bool {
  every id: Text {
    match (before.cases.row(id), after.cases.row(id)) {
      (some(was), some(case)) => (every agency, _ in was.referrals { case.referrals.has(agency) })
        and every agency, referral in case.referrals {
          match was.referrals.get(agency) {
            some(earlier) => referral.is_tidied_from(earlier, today)
            none =>
              before.agencies.row(agency) is some(found) and referral.is_new(found.terms, today.day)
          }
        }
      (was, case) => was is none and case is none
    }
  }
}

proof fn tidying_after_checking(
  first: State,
  second: State,
  third: State,
  user: Text,
  today: Today,
) {
  require only_checks(first, second, today), only_tidies(second, third, today)

  claim only_checks(first, third, today)
  claim every id: Text {
    if first.cases.row(id) is some(was) and third.people.row(user)?.role == :clerk {
      third.cases.row(id) is some(case)
        and actor_of(user, third).moves_fairly(was, case, third.ties)
    }
  }

  claim every id: Text {
    if first.cases.row(id) is some(was) {
      third.cases.row(id) is some(case) and case.has_decisions_of(was)
    }
  }
}

spec fn actor_of(user: Text, state: State) -> Actor {
  Actor { id: user, person: state.people.row(user) }
}

// Whether a user may take a case's referrals from `was` to `now`, in a change that leaves `state`.
pub spec fn is_fair(was: Case, now: Case, user: Text, state: State, today: Today) -> Bool {
  actor = actor_of(user, state)
  clock_rules.all_lawful(was, now, state.agencies, today)
    and round_rules.all_justified(was, now, state.ties, today)
    and actor.decides_fairly(was, now, state.ties)
    and actor.moves_fairly(was, now, state.ties)
    and actor.assigns_fairly(was, now, state.people, state.ties)
}

// A route changes a case as it stands today, but the rules compare it with the one that was saved.
proof fn settling_first_is_fair(
  saved: Case,
  settled: Case,
  now: Case,
  user: Text,
  state: State,
  today: Today,
) {
  require settled.is_settled_from(saved, today)
  require clock_rules.all_lawful(settled, now, state.agencies, today)
  require actor_of(user, state).decides_fairly(settled, now, state.ties)

  spec actor = actor_of(user, state)
  claim clock_rules.all_lawful(saved, now, state.agencies, today)
  claim actor.decides_fairly(saved, now, state.ties)
  claim if now.has_decisions_of(settled) { now.has_decisions_of(saved) }
  claim if round_rules.all_justified(settled, now, state.ties, today) {
    round_rules.all_justified(saved, now, state.ties, today)
  }

  claim if actor.moves_fairly(settled, now, state.ties) {
    actor.moves_fairly(saved, now, state.ties)
  }
}

pub proof fn withdrawing_is_fair(was: Case, now: Case, user: Text, state: State, today: Today) {
  require now.ending is some(:withdrawn(_))
  require every agency, referral in now.referrals {
    was.referrals.get(agency) is some(earlier) and referral.is_stopped_from(earlier, today)
  }

  claim is_fair(was, now, user, state, today)
}

pub spec fn all_fair(before: State, after: State, user: Text, today: Today) -> Bool {
  every id: Text {
    if after.cases.row(id) is some(case) {
      before.cases.row(id) is some(was)
        and case.has_decisions_of(was)
        and is_fair(was, case, user, after, today)
    }
  }
}

pub proof fn tidying_is_fair(before: State, after: State, user: Text, today: Today) {
  require only_tidies(before, after, today)

  claim all_fair(before, after, user, today)
}
