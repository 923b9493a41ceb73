// What clerks do with a case, or with all of an officer's.
import error
import json { Json }
import server/http { Request, Response, SignedIn }
import server/verbs { Verbs }
import ../access
import ../cases { max_referrals }
import ../desk
import ../handovers { Handover }
import ../history { Event }
import ../refusals { Refusal }
import ../state { State, database }
import ../sweeps
import ../words { Handle }

pub fn add_routes(edit router: http.Router<Text>) {
  router.write("POST /cases/:id/referrals", refer)

  // Nothing limits a caseload. A request may use 40 times its `cpu` in all, which is usually 10 s.
  // This one holds nobody up for long, since it waits after each batch.
  router.with(http.Options { time_limit: 24h, cpu: 60s }, group => {
    group.write("POST /people/:id/handover", hand_over)
  })
}

type Agencies = List<Handle> where 1 <= it.size <= max_referrals
data NewReferrals is Json { agencies: Agencies }

fn refer(user: SignedIn<Text>, request: Request, id: Str, new: NewReferrals) -> Response {
  response = database.write(request, user, (state, tx) => {
    desk.change_case(edit state, edit tx, id, :handle_case, (case, context) => {
      spec was = case
      for agency in new.agencies {
        invariant case.has_file_of(was)
          and every key, _ in was.referrals { case.referrals.has(key) }
        invariant every key, referral in case.referrals {
          match was.referrals.get(key) {
            some(earlier) => referral == earlier
            none => context.state.agencies.row(key) is some(known)
              and referral.is_new(known.terms, context.today.day)
          }
        }

        found = context.state.agencies.get(agency) else fail Refusal.unknown_agency
        case.refer(agency, found.terms, context.today.day)
      }

      events = new.agencies.map(agency => Event { kind: :referred, agency })
      prove events[0].checks_case()  // so the case's owners will be counted
      events
    })
  })

  sweeps.wait_for(user.id)
  response
}

data Colleague is Json { officer: Text? }
data HandedOver is Json { moved: Int }

fn check_handover(state: State, user_id: Str, id: Str, body: http.Later<Colleague>) -> Handover {
  _ = access.permit(state, user_id, :handle_case)
  agency = error.found(state.people.get(id)?.agency)  // Only an officer has one.
  colleague = body.read().officer else fail Refusal.unknown_officer.to_error()
  person = state.people.get(colleague) else fail Refusal.unknown_officer.to_error()
  if colleague == id or person.agency != agency or person.token_hash is none {
    fail Refusal.unknown_officer.to_error()
  }

  Handover { officer: id, colleague }
}

fn hand_over(
  user: SignedIn<Text>,
  request: Request,
  id: Str,
  body: http.Later<Colleague>,
) -> Response {
  // The reply is stored last, once its count is known, but a repeat of an idempotency key has to be
  // noticed before anything moves. A write that rolls back and refuses leaves a new key unused.
  earlier = database.write(request, user, (_, tx) => {
    tx.rollback()
    http.empty(409)
  })

  if earlier.is_repeat { return earlier }

  handover = check_handover(database.state(), user.id, id, body)
  moved = hand_over_all(user, handover)
  database.write(request, user, (_, _) => http.json_of(200, HandedOver { moved }))
}

// A caseload can be more than one change holds. Returns how many referrals the colleague got.
fn hand_over_all(user: SignedIn<Text>, handover: Handover) -> Int {
  var moved = 0, done_through: Text? = none
  loop {
    batch = database.change(user, (state, tx) => {
      _ = access.permit(state, tx.user_id, :handle_case)
      handovers.go_on(edit state, tx, handover, done_through)
    })

    moved += batch.moved
    if batch.done_through is none { return moved }
    done_through = batch.done_through
  }
}
