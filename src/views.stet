// What callers are shown of a case.
import json { Json }
import time
import ./calendar { date_of }
import ./cases { Application, Case }
import ./history { Entry, Kind }
import ./parties { Party }

pub data CaseView is Json {
  id: Text,
  applicant: Text,
  filed_on: time.Date,
  license_type: Text,
  description: Text,
  business: Party,
  owners: List<Party>,
}

pub fn of_case(id: Str, case: Case) -> CaseView {
  Application { license_type, description, business } = case.application
  CaseView {
    id,
    applicant: case.applicant,
    filed_on: date_of(case.filed_on),
    license_type,
    description,
    business,
    owners: case.owners,
  }
}

pub data EntryView is Json {
  event: Kind,
  on: time.Date,
  agency: Text?,
  by: Text?,
  text: Text?,
  recorded_at: Moment?,
}

pub fn of_entry(entry: Entry) -> EntryView {
  EntryView {
    event: entry.event.kind,
    on: date_of(entry.on),
    agency: entry.event.agency,
    by: entry.by,
    text: entry.event.text,
    recorded_at: entry.recorded_at,
  }
}
