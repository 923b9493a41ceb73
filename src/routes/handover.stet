// A clerk's request for a handover, and any repeats of it. handovers.stet moves the referrals.
//
// That takes many changes, and the store can only keep a reply for an idempotency key in one. So a
// handover takes its key before anything moves, and has the store keep a receipt in the reply's
// place. A repeat gets the receipt back, and finds out from it how far the handover has got.
import error
import json { Json }
import server/http { Request, Response, SignedIn }
import server/slots
import server/verbs { Verbs }
import ../access
import ../desk
import ../handovers { Handover }
import ../refusals { Refusal }
import ../state { State, database }

pub fn add_routes(edit router: http.Router<Text>) {
  // Nothing limits a caseload. A request is stopped once it has used 40 times its `cpu` in all, so
  // without this one, a handover would fail halfway after 10 s, as slow/largest_handover.py would
  // show. It holds nobody up for long, since it waits after each batch.
  router.with(http.Options { time_limit: 24h, cpu: 60s }, group => {
    group.write("POST /people/:id/handover", hand_over)
  })
}

data Colleague is Json { officer: Text? }
data HandedOver is Json { moved: Int }

// What a request finds when it comes with a key. One that has no key always finds it `new`.
type KeyState =
  | new(receipt: Text)        // This request has just taken it.
  | running                   // Another request is moving the referrals.
  | cut_short(receipt: Text)  // That request ended before the last batch, as by a crash.
  | finished(moved: Int)

fn hand_over(
  user: SignedIn<Text>,
  request: Request,
  id: Str,
  body: http.Later<Colleague>,
) -> Response {
  // A request that's refused leaves its key free. A repeat skips this, and gets what was kept.
  kept = database.write(request, user, (state, tx) => {
    check(state, tx.user_id, id, body)
    keep_receipt(tx.new_id())
  })

  with_key_state(kept, key => match key {
    :new(receipt) => reply(handovers.run(user, requested(id, body), receipt))
    :running => fail error.conflict("that handover is still running", code: "still_running")
    :cut_short(receipt) => {
      check(database.state(), user.id, id, body)  // The colleague may have left since.
      reply(handovers.run(user, requested(id, body), receipt))
    }
    :finished(moved) => reply(moved).as_repeat()
  })
}

fn reply(moved: Int) -> Response { http.json_of(200, HandedOver { moved }) }

fn requested(officer: Str, body: http.Later<Colleague>) -> Handover {
  colleague = body.read().officer else fail Refusal.unknown_officer.to_error()
  if colleague == officer { fail Refusal.unknown_officer.to_error() }
  Handover { officer, colleague }
}

// Refuses a request for its caller, then its officer, and then its body.
fn check(state: State, user_id: Str, officer: Str, body: http.Later<Colleague>) {
  _ = access.permit(state, user_id, :handle_case)
  agency = error.found(state.people.get(officer)?.agency)  // Only an officer has one.
  colleague = requested(officer, body).colleague
  if not desk.can_act_for(state, colleague, agency) { fail Refusal.unknown_officer.to_error() }
}

// What the store keeps for a key. The first release that had handovers kept the reply itself.
type Kept = receipt(Text) | reply(HandedOver)

// The store only keeps responses, so a receipt has to be one. It's never sent.
fn keep_receipt(receipt: Str) -> Response { http.text(202, receipt) }

fn read_kept(kept: Response) -> Kept {
  text = kept.bytes()?.utf8() else panic("a receipt or a reply is text")
  if json.try_decode<HandedOver>(text) is some(handed) { :reply(handed) } else { :receipt(text) }
}

// A request holds its receipt's one slot while it moves referrals, and a crash frees the slot.
const one_at_a_time = slots.Limit { name: "handover", max_per_key: 1 }

// Responds to the state of the key. While that's `new` or `cut_short`, others find it `running`.
fn with_key_state(kept: Response, respond: fn(KeyState) -> Response fails error.Error) -> Response {
  match read_kept(kept) {
    :reply(handed) => respond(:finished(handed.moved))
    :receipt(receipt) => {
      idle: KeyState = if kept.is_repeat { :cut_short(receipt) } else { :new(receipt) }
      slots.try_run(one_at_a_time, receipt, () => respond(finished(receipt) else idle))
        else respond(finished(receipt) else :running)
    }
  }
}

// Ask this after trying for the slot, or the request that had it could finish in between.
fn finished(receipt: Str) -> KeyState? {
  database.state().handovers.get(receipt).map(moved => KeyState.finished(moved))
}
