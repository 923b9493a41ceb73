// An officer's request for information, and the applicant's answer.
import json { Json }
import server/http { Request, Response, SignedIn }
import server/verbs { Verbs }
import ../desk
import ../history { Event }
import ../state { database }
import ../words { Prose }

pub fn add_routes(edit router: http.Router<Text>) {
  router.write("POST /cases/:id/referrals/:agency/request", ask)
  router.write("POST /cases/:id/referrals/:agency/answer", answer)
}

data Question is Json { question: Prose }

fn ask(user: SignedIn<Text>, request: Request, id: Str, agency: Str, new: Question) -> Response {
  database.write(request, user, (state, tx) => {
    desk.change_case(edit state, edit tx, id, :review, (case, context) => {
      case.ask(agency, context.caller.id, new.question, context.today)
      context.caller.check_still_at(agency)
      [Event { kind: :information_requested, agency, text: new.question }]
    })
  })
}

data Answer is Json { answer: Prose }

fn answer(user: SignedIn<Text>, request: Request, id: Str, agency: Str, new: Answer) -> Response {
  database.write(request, user, (state, tx) => {
    desk.change_case(edit state, edit tx, id, :apply, (case, context) => {
      case.answer(agency, context.today.day)
      [Event { kind: :answered, agency, text: new.answer }]
    })
  })
}
