// Having one agency look at a case again.
import json { Json }
import server/http { Request, Response, SignedIn }
import server/verbs { Verbs }
import ../desk
import ../history { Event }
import ../state { database }
import ../words { Prose }

pub fn add_routes(edit router: http.Router<Text>) {
  router.write("POST /cases/:id/referrals/:agency/appeal", appeal)
  router.write("POST /cases/:id/referrals/:agency/set-aside", set_aside)
}

data NewAppeal is Json { grounds: Prose }

fn appeal(
  user: SignedIn<Text>,
  request: Request,
  id: Str,
  agency: Str,
  new: NewAppeal,
) -> Response {
  database.write(request, user, (state, tx) => {
    desk.change_case(edit state, edit tx, id, :apply, (case, context) => {
      case.appeal(agency, context.today)
      [Event { kind: :appealed, agency, text: new.grounds }]
    })
  })
}

data SettingAside is Json { reason: Prose }

fn set_aside(
  user: SignedIn<Text>,
  request: Request,
  id: Str,
  agency: Str,
  new: SettingAside,
) -> Response {
  database.write(request, user, (state, tx) => {
    desk.change_case(edit state, edit tx, id, :handle_case, (case, context) => {
      case.set_aside(agency, context.state.ties, context.today.day)
      [Event { kind: :set_aside, agency, text: new.reason }]
    })
  })
}
