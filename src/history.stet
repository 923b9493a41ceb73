// What has happened to each case, in the order that it was recorded.
import json { Json }
import server/store
import ./calendar { Day }
import ./cases { Case }
import ./referrals { Decision, Referral }

pub type Kind is Json =
  | filed
  | referred
  | owner_added
  | assigned
  | unassigned
  | recused
  | information_requested
  | answered
  | approved
  | refused
  | deemed_approved
  | deemed_refused
  | license_issued
  | withdrawn
  | set_aside
  | appealed

pub data Event {
  kind: Kind,
  agency: Text? = none,   // none if it's about the whole case
  officer: Text? = none,  // the officer who it's about, if it's about staffing
  text: Text? = none,
}

// Whether this makes the case a checked one, whose owners count for its business's other cases.
pub fn Event.checks_case(self) -> Bool { @kind is :referred | :owner_added }

pub data Entry {
  event: Event,
  on: Day,               // the day that it dates from
  by: Text?,             // none if nobody did it
  recorded_at: Moment?,  // none until it's saved
}

pub type History { pub readonly entries: store.Table<(Text, Int), Entry> = store.Table() }
pub History is store.Tables

pub fn History.new() -> History { History {} }

pub spec fn History.length(self, case_id: Text) -> Int { @entries.count_in(:under(case_id)) }

// Whether this has every entry of an earlier version, as it was.
pub spec fn History.keeps(self, was: History) -> Bool {
  (every id: Text { @length(id) >= was.length(id) }) and every key: (Text, Int) {
    if was.entries.row(key) is some(entry) { @entries.row(key) == entry }
  }
}

pub fn History.append(edit self, case_id: Str, entry: Entry) {
  claim @keeps(old self) and @length(case_id) > (old self).length(case_id)

  @entries.insert((case_id, @entries.count_under(case_id)), entry)
}

// Returns the deemed decision that has ended a round since it was saved. An appeal may already have
// replaced it.
fn new_default(saved: Referral?, now: Referral) -> Decision? {
  if saved?.standing is some(:decided(_)) { return none }
  decision = try now.decision_in(saved?.round() else 0)
  if decision.officer is none { decision } else { none }
}

// Whether `settled` has a deemed decision that the saved case doesn't.
pub spec fn has_new_default(saved: Case, settled: Case) -> Bool {
  any agency, referral in settled.referrals {
    was = saved.referrals.get(agency)
    referral.decision_in(was?.round() else 0) is some(decision)
      and decision.officer is none
      and was?.decision() is none
  }
}

// Returns an entry for each deemed decision that the saved case doesn't have yet, oldest first.
pub fn deemed_since(saved: Case, settled: Case) -> List<Entry> {
  claim result.is_empty() == not has_new_default(saved, settled)

  var entries = List<Entry>()
  for agency, referral in settled.referrals {
    decision = new_default(saved.referrals.get(agency), referral) else continue
    kind: Kind = match decision.verdict {
      :approved => :deemed_approved
      :refused => :deemed_refused
    }

    entries.push(Entry {
      event: Event { kind, agency },
      on: decision.on,
      by: none,
      recorded_at: none,
    })
  }

  entries.sort_by(entry => entry.on)
  entries
}
