// Saves deemed decisions soon after they take effect, so that they reach the history and can't be
// undone by setting the machine's clock back. Nothing else waits for this: every read and every
// change settles the case for itself.
import server/http
import server/jobs
import server/saved_state { Tx }
import ./desk
import ./state { State, database }

pub fn add_job(edit router: http.Router<Text>) {
  router.background(() => jobs.when_due(database, state => state.alarms.times(it => it.due), ring))
}

fn ring(edit state: State, edit tx: Tx, id: Str) {
  saved = state.cases.get(id) else panic("a case is never removed")
  today = state.calendar.today(tx.now)
  var case = copy saved
  case.settle(today)
  if case == saved {
    desk.set_alarm(edit state, id, case, today)
  } else {
    desk.save(edit state, tx, id, case, [], none, today)
  }
}
