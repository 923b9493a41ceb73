// Who may make each change to a case, whichever route or job makes it. Like clock_rules.stet, this
// judges only what's stored before and after.
import ./calendar { Day }
import ./cases { Case }
import ./people { Person }
import ./referrals { Referral }
import ./ties { Ties }

// Whoever a change is made for. `person` is none for an administrator or a job.
pub data Actor { id: Text, person: Person? }

fn Actor.is_clerk(self) -> Bool { @person?.role == :clerk }

// An applicant files in their own name, and a case starts with nothing done.
pub fn Actor.may_file(self, case: Case, today: Day) -> Bool {
  @person?.role == :applicant
    and case.applicant == @id
    and case.filed_on == today
    and case.referrals.is_empty()
    and case.ending is none
}

// This covers all of a case but its referrals.
pub fn Actor.may_amend(self, was: Case, now: Case, today: Day) -> Bool {
  now.applicant == was.applicant
    and now.filed_on == was.filed_on
    and now.application == was.application
    and (now.owners == was.owners or (@is_clerk() and adds_an_owner(was, now)))
    and (now.ending == was.ending or @may_end(was, now, today))
}

fn adds_an_owner(was: Case, now: Case) -> Bool {
  now.owners.size > was.owners.size and now.owners[..was.owners.size] == was.owners
}

fn Actor.may_end(self, was: Case, now: Case, today: Day) -> Bool {
  was.ending is none and match now.ending {
    some(:licensed(day)) => day == today and @is_clerk()
    some(:withdrawn(day)) =>
      day == today and (@id == was.applicant or (@is_clerk() and was.referrals.is_empty()))
    none => false
  }
}

// Whether they may take one agency's referral from `was` to `now`. A default needs nobody.
pub fn Actor.may_move(
  self,
  case: Case,
  agency: Str,
  was: Referral?,
  now: Referral,
  ties: Ties,
) -> Bool {
  earlier = was else return @is_clerk()
  if now.standing == earlier.standing { return true }
  match now.standing {
    :decided(decision) if decision.officer is none => true
    :decided(_) | :paused(_) =>
      earlier.assignee() == @id and @person?.agency == agency and not case.is_tied_to(@id, ties)
    :running(_) => @id == case.applicant
    :stopped => case.ending is some(:withdrawn(_))
  }
}

// A clerk may give a referral to anyone, but an officer only takes one that nobody has.
pub fn Actor.may_assign(self, was: Referral?, officer: Str) -> Bool {
  @is_clerk() or (officer == @id and was?.assignee() is none)
}
