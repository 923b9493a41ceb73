// What has happened to each case, in the order that it was recorded.
import json { Json }
import server/store
import ./calendar { Day }

pub type Kind is Json = filed | referred

pub data Event {
  kind: Kind,
  agency: Text? = none,  // none if it's about the whole case
  text: Text? = none,
}

pub data Entry {
  event: Event,
  on: Day,    // the day that it dates from
  by: Text?,  // none if nobody did it
  recorded_at: Moment,
}

pub type History { pub readonly entries: store.Table<(Text, Int), Entry> = store.Table() }
pub History is store.Tables

pub fn History.new() -> History { History {} }

pub fn History.append(edit self, case_id: Str, entry: Entry) {
  @entries.insert((case_id, @entries.count_under(case_id)), entry)
}
