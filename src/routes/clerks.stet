// What clerks do with a case, or with all of an officer's.
import error
import json { Json }
import server/http { Request, Response, SignedIn }
import server/slots
import server/verbs { Verbs }
import ../access
import ../cases { max_referrals }
import ../desk
import ../handovers { Batch, Handover }
import ../history { Event }
import ../refusals { Refusal }
import ../state { State, database }
import ../sweeps
import ../words { Handle }

pub fn add_routes(edit router: http.Router<Text>) {
  router.write("POST /cases/:id/referrals", refer)

  // Nothing limits a caseload. A request may use 40 times its `cpu` in all, which is usually 10 s.
  // This one holds nobody up for long, since it waits after each batch.
  router.with(http.Options { time_limit: 24h, cpu: 60s }, group => {
    group.write("POST /people/:id/handover", hand_over)
  })
}

type Agencies = List<Handle> where 1 <= it.size <= max_referrals
data NewReferrals is Json { agencies: Agencies }

fn refer(user: SignedIn<Text>, request: Request, id: Str, new: NewReferrals) -> Response {
  response = database.write(request, user, (state, tx) => {
    desk.change_case(edit state, edit tx, id, :handle_case, (case, context) => {
      spec was = case
      for agency in new.agencies {
        invariant case.has_file_of(was)
          and every key, _ in was.referrals { case.referrals.has(key) }
        invariant every key, referral in case.referrals {
          match was.referrals.get(key) {
            some(earlier) => referral == earlier
            none => context.state.agencies.row(key) is some(known)
              and referral.is_new(known.terms, context.today.day)
          }
        }

        found = context.state.agencies.get(agency) else fail Refusal.unknown_agency
        case.refer(agency, found.terms, context.today.day)
      }

      events = new.agencies.map(agency => Event { kind: :referred, agency })
      prove events[0].checks_case()  // so the case's owners will be counted
      events
    })
  })

  sweeps.wait_for(user.id)
  response
}

data Colleague is Json { officer: Text? }
data HandedOver is Json { moved: Int }

const one_at_a_time = slots.Limit { name: "handover", max_per_key: 1 }

fn check_handover(state: State, user_id: Str, id: Str, body: http.Later<Colleague>) -> Handover {
  _ = access.permit(state, user_id, :handle_case)
  agency = error.found(state.people.get(id)?.agency)  // Only an officer has one.
  colleague = body.read().officer else fail Refusal.unknown_officer.to_error()
  person = state.people.get(colleague) else fail Refusal.unknown_officer.to_error()
  if colleague == id or person.agency != agency or person.token_hash is none {
    fail Refusal.unknown_officer.to_error()
  }

  Handover { officer: id, colleague }
}

fn hand_over(
  user: SignedIn<Text>,
  request: Request,
  id: Str,
  body: http.Later<Colleague>,
) -> Response {
  // A handover takes many changes, so it takes its idempotency key before the first. What's stored
  // for the key is a receipt, by which a repeat finds out how the handover has gone.
  accepted = database.write(request, user, (state, tx) => {
    _ = check_handover(state, tx.user_id, id, body)
    http.text(202, tx.new_id())
  })

  if accepted.status != 202 { return accepted }  // An earlier release stored the reply itself.
  receipt = accepted.bytes()?.utf8() else panic("a receipt is text")
  if database.state().handovers.get(receipt) is some(moved) {
    return http.json_of(200, HandedOver { moved }).as_repeat()
  }

  // It's new, it's still running, or it was cut short.
  moved = slots.try_run(one_at_a_time, receipt, () => {
    handover = check_handover(database.state(), user.id, id, body)
    hand_over_all(user, handover, receipt)
  }) else fail error.conflict("that handover is still running", code: "still_running")

  http.json_of(200, HandedOver { moved })
}

// A caseload can be more than one change holds. Returns how many referrals the colleague got.
fn hand_over_all(user: SignedIn<Text>, handover: Handover, receipt: Str) -> Int {
  var so_far = Batch { moved: 0, done_through: none }
  loop {
    so_far = database.change(user, (state, tx) => {
      _ = access.permit(state, tx.user_id, :handle_case)

      // Another request with this receipt may have only just finished.
      if state.handovers.get(receipt) is some(moved) { return Batch { moved, done_through: none } }
      batch = handovers.go_on(edit state, tx, handover, so_far.done_through)
      moved = so_far.moved + batch.moved
      if batch.done_through is none { state.handovers.insert(receipt, moved) }
      Batch { ..batch, moved }
    })

    if so_far.done_through is none { return so_far.moved }
  }
}
