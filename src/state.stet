// The stored data, and the rules that every change to it has to pass.
import error
import json { Json }
import server/saved_state { Tx }
import server/store
import ./calendar { Calendar }
import ./cases { Case }
import ./clock_rules
import ./history { History }
import ./people { Person, PersonIndexes }
import ./role_rules { Actor }
import ./terms { Terms }
import ./ties { Ties }
import ./words { Name }

pub data Agency is Json { name: Name, terms: Terms }

pub type State {
  pub calendar: Calendar = Calendar(),
  pub agencies: store.Table<Text, Agency> = store.Table(),  // by handle
  // by handle
  pub people: store.Table<Text, Person, store.InMemory, PersonIndexes> = store.Table(),
  pub cases: store.Table<Text, Case, store.InMemory, CaseIndexes> = store.Table(),  // by id
  pub ties: Ties = Ties(),
  pub history: History = History(),

  // When to look at each case next for a deadline that has passed.
  pub alarms: store.Table<Text, Moment, store.InMemory, AlarmIndexes> = store.Table(),

  pub readonly is_upgraded: Bool = false,  // whether upgrade.stet has done its work
}

pub State is store.Tables

pub fn State.finish_upgrade(edit self) { @is_upgraded = true }

// These go by what's saved, so they may still list a referral whose time has just run out.
pub data CaseIndexes {
  id: store.Index<Text>,
  unfinished: store.Index<Text>,  // the ids of the cases that someone still has to act on
  applicant: store.Index<Text>,
  agency: store.Index<Text>,
  open_at: store.Index<Text>,  // the agencies that have yet to decide
  assignee: store.Index<Text>,
  assigned_business: store.Index<Text>,  // the business, while any officer has the case
}

CaseIndexes is store.Indexes<Text, Case> {
  fn add_keys(edit self, id: Text, case: Case) {
    // Recusals find cases by these two, so neither may miss one, or list another business's.
    claim every _, referral in case.referrals {
      if referral.assignee() is some(officer) {
        @assignee.has(officer) and @assigned_business.has(Text(case.application.business.id))
      }
    }

    claim every business: Text {
      if @assigned_business.has(business) and not (old @assigned_business).has(business) {
        business == Text(case.application.business.id)
      }
    }

    @id.add(id)
    if case.status() is :submitted | :approved
        or case.referrals.any((_, referral) => referral.is_open()) {
      @unfinished.add(id)
    }

    @applicant.add(case.applicant)
    for agency, referral in case.referrals {
      @agency.add(agency)
      if referral.is_open() { @open_at.add(agency) }
      if referral.assignee() is some(officer) {
        @assignee.add(officer)
        @assigned_business.add(Text(case.application.business.id))
      }
    }
  }
}

pub data AlarmIndexes { due: store.Due }

AlarmIndexes is store.Indexes<Text, Moment> {
  fn add_keys(edit self, _id: Text, at: Moment) { @due.add(at) }
}

pub const database = saved_state.Database<State>.new()

pub State is saved_state.Stored {
  // A token may be revoked while a request that used it is still running.
  fn check_caller(self, user: saved_state.AppUser, _now: Moment) {
    hash = user.key_hash else return
    if @people.get(user.id)?.token_hash != hash { fail error.new(401, code: "token_revoked") }
  }

  fn rules(before: State, after: State, edit tx: Tx) {
    State { calendar, agencies, people, cases, ties, history, alarms: _, is_upgraded } = after
    today = before.calendar.today(tx.now)

    agencies_stay = agencies.all_changes(before.agencies, (_, _, agency) => agency is not none)
    tx.guard_rule("an agency is never removed", agencies_stay)

    // A handle is never given to someone else, so a history names the right person.
    people_stay = people.all_changes(before.people, (_, _, person) => person is not none)
    tx.guard_rule("a person is never removed", people_stay)

    tx.guard_rule("the upgrade is never undone", is_upgraded or not before.is_upgraded)

    history_is_fixed = history.entries.all_old_rows(before.history.entries, _ => false)
    tx.guard_rule("history is never edited or removed", history_is_fixed)

    // The change that finishes the upgrade may mark the extra days that histories already show.
    ends_upgrade = is_upgraded and not before.is_upgraded
    is_recorded = cases.all_changes(before.cases, (id, old_case, new_case) => {
      case = new_case else return false
      history.entries.count_under(id) > before.history.entries.count_under(id)
        or (ends_upgrade and old_case is some(was) and case.only_marks_extra_days_of(was))
    })

    tx.guard_rule("a case is never removed, and each change to it is in its history", is_recorded)

    decisions_stand = cases.all_changes(before.cases, (_, old_case, new_case) => {
      was = old_case else return true
      new_case is some(case) and case.keeps_decisions_of(was)
    })

    tx.guard_rule("a decision is never changed", decisions_stand)

    clocks_keep_time = cases.all_changes(before.cases, (_, old_case, new_case) => {
      case = new_case else return true
      if ends_upgrade and old_case is some(was) and case.only_marks_extra_days_of(was) {
        return true
      }

      case.referrals.all((agency, referral) => match old_case?.referrals.get(agency) {
        some(was) => clock_rules.keeps_time(was, referral, today)
        none => agencies.get(agency) is some(found)
          and clock_rules.starts_today(referral, found.terms, today)
      })
    })

    tx.guard_rule("a clock starts, pauses and ends only as its terms say", clocks_keep_time)

    // Otherwise a deadline that has passed could move.
    past_is_fixed = calendar.holidays.all_changes(
      before.calendar.holidays,
      (day, _, _) => day > today.day,
    ) and (before.cases.size() == 0 or calendar.day_at(tx.now) == today.day)
    tx.guard_rule("the calendar changes only after today", past_is_fixed)

    tx.guard_rule(
      "a tie is never edited or removed",
      ties.entries.all_old_rows(before.ties.entries, _ => false),
    )

    tx.guard_rule(
      "a known owner is never removed",
      ties.known_owners.all_old_rows(before.ties.known_owners, _ => false),
    )

    owners_count = cases.all_changes(before.cases, (_, old_case, new_case) => {
      case = new_case else return true
      is_checked_now = case.referrals.size > (old_case?.referrals.size else 0)
        or (old_case is some(was) and case.owners.size > was.owners.size)
      not is_checked_now
        or case.owners.all(owner => ties.knows_owner(case.application.business, owner))
    })

    tx.guard_rule("a referral or a new owner makes all of a case's owners known", owners_count)

    decided_fairly = cases.all_changes(before.cases, (_, old_case, new_case) => {
      case = new_case else return true
      case.referrals.all((agency, referral) => {
        officer = referral.decision()?.officer else return true
        old_case?.referrals.get(agency)?.decision() is not none
          or (officer == tx.user_id
            and people.get(officer)?.agency == agency
            and not case.is_tied_to(officer, ties))
      })
    })

    tx.guard_rule("an officer decides in person, for their agency, and with no tie", decided_fairly)

    actor = Actor { id: tx.user_id, person: before.people.get(tx.user_id) }
    filed_and_ended_fairly = cases.all_changes(before.cases, (_, old_case, new_case) => {
      case = new_case else return true
      was = old_case else return actor.may_file(case, today.day)
      actor.may_amend(was, case, today.day)
    })

    tx.guard_rule(
      "a case is filed, amended and ended by the right person, today",
      filed_and_ended_fairly,
    )

    moved_fairly = cases.all_changes(before.cases, (_, old_case, new_case) => {
      case = new_case else return true
      case.referrals.all((agency, referral) => {
        actor.may_move(case, agency, old_case?.referrals.get(agency), referral, ties)
      })
    })

    tx.guard_rule("only the right person starts, pauses or ends a clock", moved_fairly)

    assigned_fairly = cases.all_changes(before.cases, (_, old_case, new_case) => {
      case = new_case else return true
      case.referrals.all((agency, referral) => {
        officer = referral.assignee() else return true
        was = old_case?.referrals.get(agency)
        was?.assignee() == officer
          or (actor.may_assign(was, officer)
            and people.get(officer)?.agency == agency
            and not case.is_tied_to(officer, ties))
      })
    })

    tx.guard_rule(
      "a referral is given only to one of its agency's untied officers",
      assigned_fairly,
    )
  }
}
