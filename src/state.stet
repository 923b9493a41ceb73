// The stored data, and the rules that every change to it has to pass.
import error
import json { Json }
import server/saved_state { Tx }
import server/store
import ./calendar { Calendar }
import ./cases { Case }
import ./clock_rules
import ./history { History }
import ./people { Person, PersonIndexes }
import ./role_rules { Actor }
import ./round_rules
import ./terms { Terms }
import ./ties { Ties }
import ./words { Name }

pub data Agency is Json { name: Name, terms: Terms }

pub type State {
  pub calendar: Calendar = Calendar(),
  pub agencies: store.Table<Text, Agency> = store.Table(),  // by handle
  // by handle
  pub people: store.Table<Text, Person, store.InMemory, PersonIndexes> = store.Table(),
  pub cases: store.Table<Text, Case, store.InMemory, CaseIndexes> = store.Table(),  // by id
  pub ties: Ties = Ties(),
  pub history: History = History(),

  // When to look at each case next for a deadline that has passed.
  pub alarms: store.Table<Text, Moment, store.InMemory, AlarmIndexes> = store.Table(),

  // The sweeps that are under way, by who set each off and whose cases it goes through.
  pub sweeps: store.Table<(Text, Text), Sweep, store.InMemory, SweepIndexes> = store.Table(),

  // How many referrals each handover that has finished moved, by its receipt.
  pub handovers: store.Table<Text, Int> = store.Table(),

  // Each is set when upgrade.stet finishes. An earlier release's upgrade did less, and set only the
  // first.
  pub readonly has_marked_extra_days: Bool = false,
  pub readonly has_finished_upgrade: Bool = false,
}

// These are stored under the names that earlier releases gave them.
pub State is store.Tables {
  has_marked_extra_days as "is_upgraded"
  has_finished_upgrade as "has_party_keys"
}

pub fn State.finish_upgrade(edit self) {
  @has_marked_extra_days = true
  @has_finished_upgrade = true
}

// These go by what's saved, so they may still list a referral whose time has just run out.
pub data CaseIndexes {
  id: store.Index<Text>,
  unfinished: store.Index<Text>,  // the ids of the cases that someone still has to act on
  applicant: store.Index<Text>,
  agency: store.Index<Text>,
  open_at: store.Index<Text>,  // the agencies that have yet to decide
  assignee: store.Index<Text>,
}

CaseIndexes is store.Indexes<Text, Case> {
  fn add_keys(edit self, id: Text, case: Case) {
    // A sweep finds an officer's cases by this, so it mustn't miss one.
    claim every _, referral in case.referrals {
      if referral.assignee() is some(officer) { @assignee.has(officer) }
    }

    @id.add(id)
    if case.status() is :submitted | :approved
        or case.referrals.any((_, referral) => referral.is_open()) {
      @unfinished.add(id)
    }

    @applicant.add(case.applicant)
    for agency, referral in case.referrals {
      @agency.add(agency)
      if referral.is_open() { @open_at.add(agency) }
      if referral.assignee() is some(officer) { @assignee.add(officer) }
    }
  }
}

pub data AlarmIndexes { due: store.Due }

AlarmIndexes is store.Indexes<Text, Moment> {
  fn add_keys(edit self, _id: Text, at: Moment) { @due.add(at) }
}

// A pass through an officer's cases, which takes them off each that they may no longer have.
pub data Sweep {
  due: Moment,
  done_through: Text? = none,  // the id of the last case that it has looked at
}

pub data SweepIndexes { due: store.Due }

SweepIndexes is store.Indexes<(Text, Text), Sweep> {
  fn add_keys(edit self, _key: (Text, Text), sweep: Sweep) { @due.add(sweep.due) }
}

pub const database = saved_state.Database<State>.new()

// The one exception to the rules on histories and clocks: the upgrade may mark the extra days that
// histories already show. No request is served until it has finished.
fn is_excused_marking(before: State, old_case: Case?, case: Case) -> Bool {
  not before.has_marked_extra_days and old_case is some(was) and case.only_marks_extra_days_of(was)
}

pub State is saved_state.Stored {
  // A token may be revoked while a request that used it is still running.
  fn check_caller(self, user: saved_state.AppUser, _now: Moment) {
    hash = user.key_hash else return
    if @people.get(user.id)?.token_hash != hash { fail error.new(401, code: "token_revoked") }
  }

  fn rules(before: State, after: State, edit tx: Tx) {
    State {
      calendar,
      agencies,
      people,
      cases,
      ties,
      history,
      alarms: _,
      sweeps: _,
      handovers: _,
      has_marked_extra_days,
      has_finished_upgrade,
    } = after

    today = before.calendar.today(tx.now)

    agencies_stay = agencies.all_changes(before.agencies, (_, _, agency) => agency is not none)
    kept_agencies_stay = tx.keeps_rule("an agency is never removed", agencies_stay)
    proved require kept_agencies_stay

    // A handle is never given to someone else, so a history names the right person.
    people_stay = people.all_changes(before.people, (_, _, person) => person is not none)
    kept_people_stay = tx.keeps_rule("a person is never removed", people_stay)
    proved require kept_people_stay

    upgrade_stays = (has_marked_extra_days or not before.has_marked_extra_days)
      and (has_finished_upgrade or not before.has_finished_upgrade)
    kept_upgrade_stays = tx.keeps_rule("the upgrade is never undone", upgrade_stays)
    proved require kept_upgrade_stays

    history_is_fixed = history.entries.all_old_rows(before.history.entries, _ => false)
    kept_history_is_fixed = tx.keeps_rule("history is never edited or removed", history_is_fixed)
    proved require kept_history_is_fixed

    is_recorded = cases.all_changes(before.cases, (id, old_case, new_case) => {
      case = new_case else return false
      history.entries.count_under(id) > before.history.entries.count_under(id)
        or is_excused_marking(before, old_case, case)
    })

    kept_is_recorded =
      tx.keeps_rule("a case is never removed, and each change to it is in its history", is_recorded)
    proved require kept_is_recorded

    decisions_stand = cases.all_changes(before.cases, (_, old_case, new_case) => {
      was = old_case else return true
      new_case is some(case) and case.keeps_decisions_of(was)
    })

    kept_decisions_stand = tx.keeps_rule("a decision is never changed", decisions_stand)
    proved require kept_decisions_stand

    replaced_for_cause = cases.all_changes(before.cases, (_, old_case, new_case) => {
      was = old_case else return true
      new_case is some(case) and round_rules.allow(was, case, ties, today)
    })

    kept_replaced_for_cause = tx.keeps_rule(
      "a decision is replaced only by a timely first appeal, or for a tie",
      replaced_for_cause,
    )
    proved require kept_replaced_for_cause

    // That every agency has approved is a claim of Case's.
    licensed_without_tie = cases.all_changes(before.cases, (_, old_case, new_case) => {
      case = new_case else return true
      case.ending is not some(:licensed(_))
        or old_case?.ending == case.ending
        or case.decided_with_tie(ties).is_empty()
    })

    kept_licensed_without_tie = tx.keeps_rule(
      "no license issues on a tied officer's approval or default",
      licensed_without_tie,
    )
    proved require kept_licensed_without_tie

    clocks_keep_time = cases.all_changes(before.cases, (_, old_case, new_case) => {
      case = new_case else return true
      is_excused_marking(before, old_case, case)
        or clock_rules.allow(old_case, case, agencies, today)
    })

    kept_clocks_keep_time =
      tx.keeps_rule("a clock starts, pauses and ends only as its terms say", clocks_keep_time)
    proved require kept_clocks_keep_time

    // Otherwise a deadline that has passed could move.
    keeps_holidays =
      calendar.holidays.all_changes(before.calendar.holidays, (day, _, _) => day > today.day)
    keeps_date = calendar.time_zone == before.calendar.time_zone
      or before.cases.size() == 0
      or calendar.day_at(tx.now) == today.day
    past_is_fixed = keeps_holidays and keeps_date
    kept_past_is_fixed = tx.keeps_rule("the calendar changes only after today", past_is_fixed)
    proved require kept_past_is_fixed

    ties_stay = ties.entries.all_old_rows(before.ties.entries, _ => false)
    kept_ties_stay = tx.keeps_rule("a tie is never edited or removed", ties_stay)
    proved require kept_ties_stay

    owners_stay = ties.known_owners.all_old_rows(before.ties.known_owners, _ => false)
    kept_owners_stay = tx.keeps_rule("a known owner is never removed", owners_stay)
    proved require kept_owners_stay

    owners_count = cases.all_changes(before.cases, (_, old_case, new_case) => {
      case = new_case else return true
      not case.is_checked_since(old_case)
        or ties.knows_owners(case.application.business, case.owners)
    })

    kept_owners_count =
      tx.keeps_rule("a referral or a new owner makes all of a case's owners known", owners_count)
    proved require kept_owners_count

    actor = Actor { id: tx.user_id, person: people.get(tx.user_id) }
    decided_fairly = cases.all_changes(before.cases, (_, old_case, new_case) => {
      case = new_case else return true
      actor.may_decide(old_case, case, ties)
    })

    kept_decided_fairly = tx.keeps_rule(
      "an officer decides in person, for their agency, and with no tie",
      decided_fairly,
    )
    proved require kept_decided_fairly

    filed_and_ended_fairly = cases.all_changes(before.cases, (_, old_case, new_case) => {
      case = new_case else return true
      was = old_case else return actor.may_file(case, today.day)
      actor.may_amend(was, case, today.day)
    })

    kept_filed_and_ended_fairly = tx.keeps_rule(
      "a case is filed, amended and ended by the right person, today",
      filed_and_ended_fairly,
    )
    proved require kept_filed_and_ended_fairly

    moved_fairly = cases.all_changes(before.cases, (_, old_case, new_case) => {
      case = new_case else return true
      actor.may_move(old_case, case, ties)
    })

    kept_moved_fairly =
      tx.keeps_rule("only the right person starts, pauses or ends a clock", moved_fairly)
    proved require kept_moved_fairly

    assigned_fairly = cases.all_changes(before.cases, (_, old_case, new_case) => {
      case = new_case else return true
      actor.may_assign(old_case, case, people, ties)
    })

    kept_assigned_fairly = tx.keeps_rule(
      "a referral is given only to one of its agency's untied officers",
      assigned_fairly,
    )
    proved require kept_assigned_fairly
  }
}
