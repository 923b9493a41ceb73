// What the store's rules ask about two versions of a case. These call none of its steps.
part of cases

// Whether this case has been referred to another agency, or has gained an owner.
pub fn Case.is_checked_since(self, earlier: Case?) -> Bool {
  claim result
    == ((earlier is some(was) and @owners.size > was.owners.size)
      or any agency, _ in @referrals { earlier?.referrals.get(agency) is none })

  (earlier is some(was) and @owners.size > was.owners.size)
    or @referrals.any((agency, _) => earlier?.referrals.get(agency) is none)
}

// Whether this case has every referral of an earlier version, and every decision as it was.
pub fn Case.keeps_decisions_of(self, earlier: Case) -> Bool {
  claim result == @has_decisions_of(earlier)

  earlier.referrals.all((agency, was) => {
    @referrals.get(agency) is some(referral) and referral.keeps_decisions_of(was)
  })
}

// Whether this case is an earlier version, with nothing changed but that extra days are marked.
pub fn Case.only_marks_extra_days_of(self, earlier: Case) -> Bool {
  claim result == @is_at_most_marked_from(earlier)

  Case { applicant, filed_on, application, owners, referrals, ending } = earlier
  @applicant == applicant
    and @filed_on == filed_on
    and @application == application
    and @owners == owners
    and @ending == ending
    and referrals.all((agency, _) => @referrals.has(agency))
    and @referrals.all((agency, referral) => {
      referrals.get(agency) is some(was) and referral.only_marks_extra_day_of(was)
    })
}
