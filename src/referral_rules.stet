// What the store's rules ask about two versions of a referral. These call none of its steps.
part of referrals

pub fn Referral.keeps_decisions_of(self, was: Referral) -> Bool {
  claim result == @has_decisions_of(was)

  if not @earlier_decisions.starts_with(was.earlier_decisions) { return false }
  :decided(decision) = was.standing else return true
  if @round() == was.round() {
    @standing == was.standing
  } else {
    @earlier_decisions[was.round()] == decision
  }
}

// Whether this is an earlier version as it was, or with just its extra day marked. Only an open
// referral that has made a request can have had one.
pub fn Referral.only_marks_extra_day_of(self, earlier: Referral) -> Bool {
  self == earlier
    or (earlier.is_open()
      and earlier.requests_made > 0
      and self == Referral { ..earlier, has_extra_day: true })
}
