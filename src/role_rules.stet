// Who may make each change to a case, whichever route or job makes it. Like clock_rules.stet, this
// judges only what's stored before and after.
import server/store
import ./calendar { Day }
import ./cases { Case }
import ./people { Person, PersonIndexes }
import ./referrals { Referral }
import ./ties { Ties }

// Whoever a change is made for. `person` is none for an administrator or a job.
pub data Actor { id: Text, person: Person? }

fn Actor.is_clerk(self) -> Bool { @person?.role == :clerk }

// An applicant files in their own name, and a case starts with nothing done.
pub fn Actor.may_file(self, case: Case, today: Day) -> Bool {
  @person?.role == :applicant
    and case.applicant == @id
    and case.filed_on == today
    and case.referrals.is_empty()
    and case.ending is none
}

// This covers all of a case but its referrals.
pub fn Actor.may_amend(self, was: Case, now: Case, today: Day) -> Bool {
  now.applicant == was.applicant
    and now.filed_on == was.filed_on
    and now.application == was.application
    and (now.owners == was.owners or (@is_clerk() and adds_an_owner(was, now)))
    and (now.ending == was.ending or @may_end(was, now, today))
}

fn adds_an_owner(was: Case, now: Case) -> Bool {
  now.owners.size > was.owners.size and now.owners[..was.owners.size] == was.owners
}

fn Actor.may_end(self, was: Case, now: Case, today: Day) -> Bool {
  was.ending is none and match now.ending {
    some(:licensed(day)) => day == today and @is_clerk()
    some(:withdrawn(day)) =>
      day == today and (@id == was.applicant or (@is_clerk() and was.referrals.is_empty()))
    none => false
  }
}

// An officer's new decision is made in person, for their own agency, and with no tie.
pub fn Actor.may_decide(self, was: Case?, now: Case, ties: Ties) -> Bool {
  claim result == @decides_fairly(was, now, ties)

  for agency, referral in now.referrals {
    officer = referral.decision()?.officer else continue
    if was?.referrals.get(agency)?.decision() is not none { continue }
    if officer != @id or @person?.agency != agency or now.is_tied_to(officer, ties) { return false }
  }

  true
}

pub spec fn Actor.decides_fairly(self, was: Case?, now: Case, ties: Ties) -> Bool {
  every agency, referral in now.referrals {
    if referral.decision()?.officer is some(officer)
        and was?.referrals.get(agency)?.decision() is none {
      officer == @id and @person?.agency == agency and not now.has_tie(officer, ties)
    }
  }
}

// Who has to have made a change to a referral's standing.
type Mover = anyone | clerk | its_officer | applicant | withdrawal

fn mover(was: Referral?, now: Referral) -> Mover {
  earlier = was else return :clerk
  if now.appealed != earlier.appealed { return :applicant }
  if now.round() != earlier.round() { return :clerk }
  if now.standing == earlier.standing { return :anyone }
  match now.standing {
    :decided(decision) => if decision.officer is none { :anyone } else { :its_officer }
    :paused(_) => :its_officer
    :running(_) => :applicant
    :stopped => :withdrawal
  }
}

fn Actor.is_mover(self, case: Case, agency: Str, was: Referral?, now: Referral) -> Bool {
  match mover(was, now) {
    :anyone => true
    :clerk => @is_clerk()
    :its_officer => was?.assignee() == @id and @person?.agency == agency
    :applicant => @id == case.applicant
    :withdrawal => case.ending is some(:withdrawn(_))
  }
}

// Whether they may start, pause, restart or end each of the clocks that the change does.
pub fn Actor.may_move(self, was: Case?, now: Case, ties: Ties) -> Bool {
  claim result == @moves_fairly(was, now, ties)

  for agency, referral in now.referrals {
    earlier = was?.referrals.get(agency)
    if not @is_mover(now, agency, earlier, referral) { return false }
    if mover(earlier, referral) is :its_officer and now.is_tied_to(@id, ties) { return false }
  }

  true
}

pub spec fn Actor.moves_fairly(self, was: Case?, now: Case, ties: Ties) -> Bool {
  every agency, referral in now.referrals {
    earlier = was?.referrals.get(agency)
    @is_mover(now, agency, earlier, referral)
      and not (mover(earlier, referral) is :its_officer and now.has_tie(@id, ties))
  }
}

// A referral goes only to an officer of its agency who has no tie. A clerk may give it to any of
// them, but an officer only takes one that nobody has.
pub fn Actor.may_assign(
  self,
  was: Case?,
  now: Case,
  people: store.Table<Text, Person, store.InMemory, PersonIndexes>,
  ties: Ties,
) -> Bool {
  claim result == @assigns_fairly(was, now, people, ties)

  for agency, referral in now.referrals {
    officer = referral.assignee() else continue
    earlier_assignee = was?.referrals.get(agency)?.assignee()
    if earlier_assignee == officer { continue }
    if not @is_clerk() and (officer != @id or earlier_assignee is not none) { return false }
    if people.get(officer)?.agency != agency or now.is_tied_to(officer, ties) { return false }
  }

  true
}

pub spec fn Actor.assigns_fairly(
  self,
  was: Case?,
  now: Case,
  people: store.Table<Text, Person, store.InMemory, PersonIndexes>,
  ties: Ties,
) -> Bool {
  every agency, referral in now.referrals {
    earlier_assignee = was?.referrals.get(agency)?.assignee()
    if referral.assignee() is some(officer) and earlier_assignee != officer {
      (@is_clerk() or (officer == @id and earlier_assignee is none))
        and people.row(officer)?.agency == agency
        and not now.has_tie(officer, ties)
    }
  }
}
