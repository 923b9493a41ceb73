// Goes through the cases that an officer has, in batches that each fit in one change.
import ./state { State }

// A change gets 64 MiB and about a second. Ten of the largest cases take a third of each, apart
// from their earlier decisions. Nothing limits those, so cases with many go one at a time.
const cases_per_change = 10
const earlier_decisions_per_change = 20

// Returns how many of the officer's next cases one change can take.
pub fn batch_size(state: State, officer: Str, done_through: Text?) -> Int {
  is_heavy = earlier_decisions_in(state, next_cases(state, officer, done_through))
    > earlier_decisions_per_change
  if is_heavy { 1 } else { cases_per_change }
}

fn earlier_decisions_in(state: State, ids: [Text]) -> Int {
  ids.sum(id => {
    case = state.cases.get(id) else panic("a case is never removed")
    case.referrals.map((_, referral) => referral.earlier_decisions.size).sum()
  })
}

// Whether an officer has none of this case's open referrals.
pub spec fn has_none_of(state: State, officer: Text, id: Text) -> Bool {
  case = state.cases.row(id) else return true
  every _, referral in case.referrals { referral.assignee() != officer }
}

pub fn next_cases(
  state: State,
  officer: Str,
  done_through: Text?,
  limit: Int = cases_per_change,
) -> List<Text> {
  require 1 <= limit <= cases_per_change

  claim result.size <= limit
  claim every id: Text {
    is_left = if done_through is some(last) { last < id } else { true }
    is_beyond = result.size == limit and result[result.size - 1] < id
    not is_left or is_beyond or result.has(id) or has_none_of(state, officer, id)
  }

  cases = state.cases.all_with_key(it => it.assignee, officer)
  cases.after(done_through).limit(limit).keys()
}
