// A case is one application, and all that becomes of it.
part case_proofs, case_rules

import json { Json }
import server/store
import ./calendar { Day, Today }
import ./parties { Party }
import ./referrals { Decision, Referral }
import ./refusals { Refusal }
import ./terms { Terms, Verdict }
import ./ties { Ties }
import ./words { Name, Prose }

pub const max_referrals = 50
const max_owners = 1000

pub data Application { license_type: Name, description: Prose, business: Party }

pub type Ending = licensed(Day) | withdrawn(Day)

pub type Case {
  pub readonly applicant: Text,
  pub readonly filed_on: Day,
  pub readonly application: Application,
  pub readonly owners: List<Party>,
  pub readonly referrals: Map<Text, Referral> = Map(),  // by agency
  pub readonly ending: Ending? = none,
}
  // There's no license unless the case was referred, and every agency has approved.
  claim if @ending is some(:licensed(_)) {
    not @referrals.is_empty() and every _, referral in @referrals {
      referral.standing is :decided(decision) and decision.verdict is :approved
    }
  }

  // No referral is dropped, and no decision is altered or lost.
  claim every method { @has_decisions_of(old self) }

  // Only a new round changes a referral that has ended.
  claim every method except [appeal, set_aside] {
    every agency, was in old @referrals {
      @referrals.get(agency) is some(referral)
        and (was.is_open() or referral.standing == was.standing)
    }
  }

  // Only a request gives an agency its extra day, and only the upgrade marks an earlier one.
  claim every method except [ask, mark_extra_day, appeal, set_aside] {
    every agency, referral in @referrals {
      referral.has_extra_day == ((old @referrals).get(agency)?.has_extra_day else false)
    }
  }

  // No owner is taken off, so a tie can't be dodged by editing the list.
  claim every method {
    every owner in old @owners { @owners.has(owner) }
  }

  // What was applied for, by whom and when, never changes.
  claim every method {
    @applicant == old @applicant and @filed_on == old @filed_on and @application == old @application
  }

  // A license or a withdrawal is final.
  claim every method { (old @ending) is none or @ending == old @ending }

pub Case is store.Row

pub fn Case.new(applicant: Str, filed_on: Day, application: Application, owners: [Party]) -> Case {
  Case { applicant, filed_on, application, owners: copy owners }
}

pub type Status is Json = submitted | in_review | approved | refused | licensed | withdrawn

pub fn Case.status(self) -> Status {
  if @ending is some(:licensed(_)) { return :licensed }
  if @ending is some(:withdrawn(_)) { return :withdrawn }
  if @referrals.is_empty() { return :submitted }
  if @referrals.any((_, referral) => referral.decision()?.verdict == :refused) { return :refused }
  if @referrals.all((_, referral) => referral.decision()?.verdict == :approved) { return :approved }
  :in_review
}

fn Case.check_open(self) {
  claim fails == @is_closed()

  if @status() is :refused | :licensed | :withdrawn { fail Refusal.case_closed }
}

pub fn Case.is_tied_to(self, officer: Str, ties: Ties) -> Bool {
  claim result == @has_tie(officer, ties)

  ties.is_tied_to(officer, @application.business.id)
    or ties.is_tied_to_any(officer, @owners)
    or ties.is_tied_to_known_owner(officer, @application.business)
}

pub fn Case.decided_with_tie(self, ties: Ties) -> List<Text> {
  claim every agency: Text { result.has(agency) == @has_tied_decision(agency, ties) }
  claim result.is_empty() == not @has_any_tied_decision(ties)

  var agencies = List<Text>()
  for agency, referral in @referrals {
    officer = referral.responsible_officer() else continue
    if @is_tied_to(officer, ties) { agencies.push(agency) }
  }

  agencies
}

// Applies the default of each agency whose time has run out.
pub fn Case.settle(edit self, today: Today) {
  claim @is_settled_from(old self, today)
  claim every _, referral in @referrals { not referral.is_out_of_time(today) }

  for _, edit referral in @referrals { referral.settle(today) }
}

pub fn Case.refer(edit self, agency: Str, terms: Terms, today: Day) {
  // An agency can't be referred to twice, which would start its clock again.
  claim fails
    == ((old self).is_closed() or (old @referrals).has(agency) or (old @referrals).size >= 50)
  claim if fails { identical(self, old self) } else { @referrals[agency].is_new(terms, today) }
  claim @differs_only_at(old self, agency)

  @check_open()
  if @referrals.has(agency) { fail Refusal.already_referred }
  if @referrals.size >= max_referrals { fail Refusal.too_many }
  @referrals[agency] = Referral(terms, today)
}

pub fn Case.add_owner(edit self, owner: Party) {
  claim fails
    == ((old @owners).size >= 1000 or (old @owners).any(listed => listed.has_id(owner.id)))
  claim @owners == if succeeds { old @owners + [owner] } else { old @owners }
  claim identical(@referrals, old @referrals) and @ending == old @ending

  if @owners.any(listed => listed.has_id(owner.id)) { fail Refusal.already_an_owner }
  if @owners.size >= max_owners { fail Refusal.too_many }
  @owners.push(owner)
}

pub fn Case.assign(edit self, agency: Str, officer: Str, ties: Ties, today: Today) {
  // A referral can be given to any officer who has no tie, for as long as it's open and in time,
  // unless it's the appeal against their refusal.
  claim succeeds
    == (not (old self).has_tie(officer, ties)
      and (old @referrals).get(agency) is some(was)
      and was.is_open()
      and not was.is_out_of_time(today)
      and not was.is_appeal_against(officer))

  claim if succeeds {
    @referrals[agency].is_handed_from((old @referrals)[agency], officer)
  }

  claim if fails { self == old self }
  claim @differs_only_at(old self, agency)

  if @is_tied_to(officer, ties) { fail Refusal.conflict_of_interest }
  edit referral = @referrals.get(agency) else fail Refusal.not_referred
  referral.assign(officer, today)
}

pub fn Case.unassign(edit self, agency: Str) {
  claim (old @referrals).get(agency) is some(was) and @referrals[agency].is_handed_from(was, none)
  claim @differs_only_at(old self, agency)

  @referrals[agency].unassign()
}

// Brings the case up to date and takes the officers off these agencies' referrals. Returns each
// agency that lost one, and who that was.
pub fn Case.take_back(edit self, agencies: Set<Text>, today: Today) -> List<(Text, Text)> {
  claim @is_taken_back_from(old self, agencies, today)
  claim if result.is_empty() { @is_settled_from(old self, today) }

  @settle(today)
  spec settled = self
  var taken = List<(Text, Text)>()
  for agency, edit referral in @referrals {
    invariant every key, each in @referrals {
      settled.referrals.get(key) is some(was)
        and if _rest.has(key) or not agencies.has(key) {
          each == was
        } else {
          each.is_taken_back_from(was, today)
        }
        and (each == was or not taken.is_empty())
    }

    officer = referral.assignee() else continue
    if agencies.has(agency) {
      referral.unassign()
      taken.push((copy agency, officer))
    }
  }

  taken
}

pub fn Case.ask(edit self, agency: Str, officer: Str, question: Prose, today: Today) {
  claim succeeds
    == ((old @referrals).get(agency) is some(was)
      and was.assignee() == officer
      and was.may_ask(today))
  claim if succeeds {
    @referrals[agency].is_paused_from((old @referrals)[agency], question, today)
  }

  claim if fails { self == old self }
  claim @differs_only_at(old self, agency)

  edit referral = @referrals.get(agency) else fail Refusal.not_referred
  referral.ask(officer, question, today)
}

pub fn Case.answer(edit self, agency: Str, today: Day) {
  claim succeeds == ((old @referrals).get(agency)?.standing is some(:paused(_)))
  claim if succeeds {
    @referrals[agency].is_restarted_from((old @referrals)[agency], today)
  }

  claim if fails { self == old self }
  claim @differs_only_at(old self, agency)

  edit referral = @referrals.get(agency) else fail Refusal.not_referred
  referral.answer(today)
}

pub fn Case.decide(
  edit self,
  agency: Str,
  officer: Str,
  verdict: Verdict,
  reason: Prose?,
  ties: Ties,
  today: Today,
) {
  // An officer with a tie to the business, or to any of its listed or known owners, changes
  // nothing.
  spec has_tie = (old self).has_tie(officer, ties)
  claim if has_tie { fails and identical(self, old self) }

  // The assigned officer can otherwise always decide in time.
  claim if not has_tie and (old @referrals).get(agency) is some(was) {
    succeeds == (was.assignee() == officer and not was.is_out_of_time(today))
  }

  claim if succeeds {
    decision = Decision { verdict, on: today.day, officer, reason }
    (old @referrals).get(agency) is some(was) and @referrals[agency].is_decided_from(was, decision)
  }

  claim if fails { self == old self }
  claim @differs_only_at(old self, agency)

  if @is_tied_to(officer, ties) { fail Refusal.conflict_of_interest }
  edit referral = @referrals.get(agency) else fail Refusal.not_referred
  referral.decide(officer, verdict, reason, today)
}

pub fn Case.appeal(edit self, agency: Str, today: Today) {
  claim succeeds
    == ((old @ending) is none
      and (old @referrals).get(agency) is some(was)
      and was.may_appeal(today))
  claim if succeeds {
    @referrals[agency].is_appealed_from((old @referrals)[agency], today.day)
  }

  claim if fails { self == old self }
  claim @differs_only_at(old self, agency)

  if @ending is not none { fail Refusal.case_closed }
  edit referral = @referrals.get(agency) else fail Refusal.not_referred
  referral.appeal(today)
}

pub fn Case.set_aside(edit self, agency: Str, ties: Ties, today: Day) {
  claim succeeds == ((old @ending) is none and (old self).has_tied_decision(agency, ties))
  claim if succeeds {
    @referrals[agency].is_set_aside_from((old @referrals)[agency], today)
  }

  claim if fails { self == old self }
  claim @differs_only_at(old self, agency)

  if @ending is not none { fail Refusal.case_closed }
  if not @referrals.has(agency) { fail Refusal.not_referred }
  if not @decided_with_tie(ties).has(agency) { fail Refusal.no_tie }
  @referrals[agency].set_aside(today)
}

pub fn Case.issue_license(edit self, ties: Ties, today: Day) {
  claim succeeds
    == ((old self).status() is :approved and not (old self).has_any_tied_decision(ties))

  // No officer who has a tie gets a case licensed, by approving it or by doing nothing.
  claim every officer: Text {
    if succeeds and (old self).has_tie(officer, ties) {
      every _, referral in @referrals {
        referral.decision()?.officer != officer and not referral.ran_out_with(officer)
      }
    }
  }

  claim @ending == if succeeds { :licensed(today) } else { old @ending }
  claim identical(@referrals, old @referrals) and @owners == old @owners

  @check_open()
  if @status() is not :approved { fail Refusal.not_all_approved }
  if not @decided_with_tie(ties).is_empty() { fail Refusal.decided_with_tie }
  @ending = :licensed(today)
}

pub fn Case.withdraw(edit self, today: Today) {
  claim if succeeds {
    every _, referral in @referrals { not referral.is_open() }
  }

  claim if succeeds {
    every agency, referral in @referrals {
      (old @referrals).get(agency) is some(was) and referral.is_stopped_from(was, today)
    }
  }

  // It's refused just when the case is closed, counting the defaults that have taken effect.
  claim if succeeds {
    (old @ending) is none and not @has_refusal() and @ending == :withdrawn(today.day)
  }

  claim if fails { @is_settled_from(old self, today) and @is_closed() }
  claim @owners == old @owners

  @settle(today)  // A default that has taken effect isn't undone by withdrawing.
  @check_open()
  spec settled = self
  for _, edit referral in @referrals {
    invariant every agency, each in @referrals {
      settled.referrals.get(agency) is some(was)
        and if _rest.has(agency) { each == was } else { each.is_stopped_from(was, today) }
    }

    referral.stop()
  }

  @ending = :withdrawn(today.day)
}

pub fn Case.mark_extra_day(edit self, agency: Str) {
  claim (old @referrals).get(agency) is some(was) and @referrals[agency].is_marked_from(was)
  claim @differs_only_at(old self, agency)

  @referrals[agency].mark_extra_day()
}
