// What clerks do with a case.
import json { Json }
import server/http { Request, Response, SignedIn }
import server/verbs { Verbs }
import ../cases { max_referrals }
import ../desk
import ../history { Event }
import ../refusals { Refusal }
import ../words { Handle }

pub fn add_routes(edit router: http.Router<Text>) {
  router.write("POST /cases/:id/referrals", refer)
}

type Agencies = List<Handle> where 1 <= it.size <= max_referrals
data NewReferrals is Json { agencies: Agencies }

fn refer(user: SignedIn<Text>, request: Request, id: Str, new: NewReferrals) -> Response {
  desk.change_case(user, request, id, :handle_case, (case, context) => {
    for agency in new.agencies {
      found = context.state.agencies.get(agency) else fail Refusal.unknown_agency
      case.refer(agency, found.terms, context.today.day)
    }

    new.agencies.map(agency => Event { kind: :referred, agency })
  })
}
