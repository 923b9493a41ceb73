// The terms of cases.stet's claims.
part of cases

// Whether the two have the same application, owners and ending.
pub spec fn Case.has_file_of(self, was: Case) -> Bool {
  @applicant == was.applicant
    and @filed_on == was.filed_on
    and @application == was.application
    and @owners == was.owners
    and @ending == was.ending
}

// Whether the two are the same, apart from one agency's referral.
pub spec fn Case.differs_only_at(self, was: Case, agency: Str) -> Bool {
  @has_file_of(was) and every other: Text {
    other == agency or @referrals.get(other) == was.referrals.get(other)
  }
}

// Whether this is `was` as it stands today.
pub spec fn Case.is_settled_from(self, was: Case, today: Today) -> Bool {
  @has_file_of(was)
    and (every agency, _ in was.referrals { @referrals.has(agency) })
    and every agency, referral in @referrals {
      was.referrals.get(agency) is some(earlier) and referral.is_settled_from(earlier, today)
    }
}

spec fn Case.has_refusal(self) -> Bool {
  any _, referral in @referrals {
    referral.standing is :decided(decision) and decision.verdict is :refused
  }
}

spec fn Case.is_closed(self) -> Bool { @ending is not none or @has_refusal() }

// Whether an officer has a tie to the business, or to any of its listed or known owners.
pub spec fn Case.has_tie(self, officer: Str, ties: Ties) -> Bool {
  bare_business = @application.business.bare_id()
  ties.has(officer, bare_business)
    or any owner in @owners { ties.has(officer, owner.bare_id()) }
    or any bare_owner: Text {
      ties.known_owners.has((bare_business, bare_owner)) and ties.has(officer, bare_owner)
    }
}

// Whether an agency's latest round was decided, or left to run out, by an officer who has turned
// out to have a tie.
pub spec fn Case.has_tied_decision(self, agency: Str, ties: Ties) -> Bool {
  @referrals.get(agency)?.responsible_officer() is some(officer) and @has_tie(officer, ties)
}

pub spec fn Case.has_any_tied_decision(self, ties: Ties) -> Bool {
  any agency, _ in @referrals { @has_tied_decision(agency, ties) }
}

// Whether this is `was` as it stands today, once no officer has these agencies' referrals.
pub spec fn Case.is_taken_back_from(self, was: Case, agencies: Set<Text>, today: Today) -> Bool {
  @has_file_of(was)
    and (every agency, _ in was.referrals { @referrals.has(agency) })
    and every agency, referral in @referrals {
      was.referrals.get(agency) is some(earlier)
        and if agencies.has(agency) {
          referral.is_taken_back_from(earlier, today)
        } else {
          referral.is_settled_from(earlier, today)
        }
    }
}

// Whether nothing has happened since `was`, except that referrals may have lapsed or lost officers.
pub spec fn Case.is_tidied_from(self, was: Case, today: Today) -> Bool {
  @has_file_of(was)
    and (every agency, _ in was.referrals { @referrals.has(agency) })
    and every agency, referral in @referrals {
      was.referrals.get(agency) is some(earlier) and referral.is_tidied_from(earlier, today)
    }
}

pub spec fn Case.has_decisions_of(self, earlier: Case) -> Bool {
  opaque

  every agency, was in earlier.referrals {
    @referrals.get(agency) is some(referral) and referral.has_decisions_of(was)
  }
}

// Whether this is `was`, with each referral left alone or just its extra day marked.
pub spec fn Case.is_at_most_marked_from(self, was: Case) -> Bool {
  @has_file_of(was)
    and (every agency, _ in was.referrals { @referrals.has(agency) })
    and every agency, referral in @referrals {
      was.referrals.get(agency) is some(earlier) and referral.only_marks_extra_day_of(earlier)
    }
}
