// Recording officers' ties, and the owners that they may be tied to.
import error
import json { Json }
import server/http { Request, Response, SignedIn }
import server/verbs { Verbs }
import ../access
import ../desk
import ../history { Event }
import ../parties { TypedId, TypedParty }
import ../state { State, database }
import ../sweeps
import ../ties { Tie }
import ../words { Prose }
import ./paging { Page, Wanted }

pub fn add_routes(edit router: http.Router<Text>) {
  router.read("GET /people/:id/ties", list_ties)
  router.write("POST /people/:id/ties", record_tie)
  router.write("POST /cases/:id/owners", add_owner)
}

// Officers see and declare their own ties. Clerks and administrators do so for any officer.
fn permit_ties_of(state: State, user_id: Str, officer: Str) {
  _ = access.permit(state, user_id, if user_id == officer { :review } else { :oversee_ties })
  if state.people.get(officer)?.role != :officer { fail error.not_found() }
}

data TieView is Json { party: Text, reason: Text, recorded_by: Text, recorded_at: Moment }

fn view(party_id: Str, tie: Tie) -> TieView {
  TieView {
    party: party_id,
    reason: tie.reason,
    recorded_by: tie.recorded_by,
    recorded_at: tie.recorded_at,
  }
}

fn list_ties(user: SignedIn<Text>, request: Request, id: Str, wanted: Wanted) -> Page<TieView> {
  database.read(request, state => {
    permit_ties_of(state, user.id, id)
    entries = state.ties.entries.all().under(id)
    paging.of(entries.page(wanted.from, wanted.limit, (key, tie) => view(key.1, tie)))
  })
}

data NewTie is Json { party: TypedId, reason: Prose }

fn record_tie(user: SignedIn<Text>, request: Request, id: Str, new: NewTie) -> Response {
  response = database.write(request, user, (state, tx) => {
    permit_ties_of(state, tx.user_id, id)
    party_id = parties.id_of(new.party)
    tie = Tie { reason: new.reason, recorded_by: tx.user_id, recorded_at: tx.now }
    if not state.ties.record(id, party_id, tie) {
      fail error.conflict("that tie is already recorded", code: "already_recorded")
    }

    sweeps.start(edit state, tx, id)
    tx.withhold_stored_responses(id)
    tx.allow_when_full()
    http.json_of(201, view(Text(party_id), tie))
  })

  sweeps.wait_for(user.id)
  response
}

fn add_owner(user: SignedIn<Text>, request: Request, id: Str, new: TypedParty) -> Response {
  response = database.write(request, user, (state, tx) => {
    desk.change_case(edit state, edit tx, id, :handle_case, (case, _) => {
      owner = new.party()
      case.add_owner(owner)
      [Event { kind: :owner_added, text: "{owner.name} ({Text(owner.id)})" }]
    })
  })

  sweeps.wait_for(user.id)
  response
}
