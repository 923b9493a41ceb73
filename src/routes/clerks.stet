// A clerk refers a case to agencies.
import json { Json }
import server/http { Request, Response, SignedIn }
import server/verbs { Verbs }
import ../cases { max_referrals }
import ../desk
import ../history { Event }
import ../refusals { Refusal }
import ../state { database }
import ../sweeps
import ../words { Handle }

pub fn add_routes(edit router: http.Router<Text>) {
  router.write("POST /cases/:id/referrals", refer)
}

type Agencies = List<Handle> where 1 <= it.size <= max_referrals
data NewReferrals is Json { agencies: Agencies }

fn refer(user: SignedIn<Text>, request: Request, id: Str, new: NewReferrals) -> Response {
  response = database.write(request, user, (state, tx) => {
    desk.change_case(edit state, edit tx, id, :handle_case, (case, context) => {
      spec was = case
      for agency in new.agencies {
        invariant case.has_file_of(was)
          and every key, _ in was.referrals { case.referrals.has(key) }
        invariant every key, referral in case.referrals {
          match was.referrals.get(key) {
            some(earlier) => referral == earlier
            none => context.state.agencies.row(key) is some(known)
              and referral.is_new(known.terms, context.today.day)
          }
        }

        found = context.state.agencies.get(agency) else fail Refusal.unknown_agency
        case.refer(agency, found.terms, context.today.day)
      }

      events = new.agencies.map(agency => Event { kind: :referred, agency })
      prove events[0].checks_case()  // so the case's owners will be counted
      events
    })
  })

  sweeps.wait_for(user.id)
  response
}
