// Takes an officer off the cases that they may no longer have. That can be more than one change
// holds, so whatever bars them only starts a sweep, and a job goes through their cases a few at a
// time. They can't act on those meanwhile, since each step checks their token, agency and ties.
import tasks
import server/http
import server/jobs
import server/rules
import server/saved_state { Tx }
import ./calendar { Today }
import ./caseloads
import ./desk
import ./state { State, Sweep, database }

const longest_wait = 10s

pub fn add_job(edit router: http.Router<Text>) {
  router.background(() => jobs.when_due(database, state => state.sweeps.times(it => it.due), go_on))
}

// Whether a sweep has all of an officer's cases still to look at.
pub spec fn is_ahead(state: State, by: Text, officer: Text) -> Bool {
  state.sweeps.row((by, officer)) is some(sweep) and sweep.done_through is none
}

// Call this in the change that may bar the officer.
pub fn start(edit state: State, tx: Tx, officer: Str) {
  state.sweeps.put((tx.user_id, officer), Sweep { due: tx.now })
}

// Whether a sweep is under way, and has yet to look at this case.
spec fn will_reach(state: State, key: (Text, Text), id: Text) -> Bool {
  state.sweeps.row(key) is some(sweep) and if sweep.done_through is some(last) { last < id }
}

fn go_on(edit state: State, edit tx: Tx, key: (Text, Text)) {
  // A sweep skips no case.
  claim every id: Text {
    if will_reach(old state, key, id) {
      will_reach(state, key, id) or desk.holds_fitly(state, key.1, id)
    }
  }

  tx.allow_when_full()  // A tie or a revocation has to take full effect even then.
  (user_id, officer) = key
  by: Str? = if user_id.is_empty() { none } else { user_id }  // The upgrade's changes have no user.
  sweep = state.sweeps.get(key) else panic("a sweep that's due is there")
  limit = caseloads.batch_size(state, officer, sweep.done_through)
  ids = caseloads.next_cases(state, officer, sweep.done_through, limit)
  take_off_each(edit state, tx, officer, ids, by, state.calendar.today(tx.now))
  if ids.size < limit {
    state.sweeps.remove(key)
  } else {
    state.sweeps.put(key, Sweep { due: sweep.due + 1ms, done_through: ids.last() })
  }
}

fn take_off_each(edit state: State, tx: Tx, officer: Str, ids: [Text], by: Str?, today: Today) {
  claim every id: Text {
    if ids.has(id) or desk.holds_fitly(old state, officer, id) {
      desk.holds_fitly(state, officer, id)
    }
  }

  claim desk.spares_the_fit(old state, state, today)
  claim desk.only_tidies(old state, state, today)
  claim desk.all_fair(old state, state, tx.user_id, today)

  for id in ids {
    spec so_far = state
    desk.take_off(edit state, tx, Set.of([Text(officer)]), id, by, today)
    proof desk.tidying_adds_up(old state, so_far, state, today)
  }

  proof desk.tidying_is_fair(old state, state, tx.user_id, today)
}

// Does the job's work, for a server that isn't serving yet.
pub fn finish_all() {
  while database.state().sweeps.all().limit(1).keys().first() is some(key) {
    database.change(rules.no_caller(), (state, tx) => go_on(edit state, edit tx, key))
  }
}

// Lets a route reply once the sweeps that its user started have ended. Its write is already saved,
// so it has to reply even if they haven't.
pub fn wait_for(user: Str) {
  give_up_at = Clock.monotonic() + longest_wait
  while database.state().sweeps.count_under(user) > 0 and Clock.monotonic() < give_up_at {
    if tasks.sleep(5ms) is not :woke { return }
  }
}
