// Issuing a license, and withdrawing an application.
import json { Json }
import server/http { Request, Response, SignedIn }
import server/verbs { Verbs }
import ../desk
import ../history { Event }
import ../refusals { Refusal }
import ../state { database }
import ../words { Prose }

pub fn add_routes(edit router: http.Router<Text>) {
  router.write("POST /cases/:id/license", issue_license)
  router.write("POST /cases/:id/withdrawal", withdraw)
}

fn issue_license(user: SignedIn<Text>, request: Request, id: Str) -> Response {
  database.write(request, user, (state, tx) => {
    desk.change_case(edit state, edit tx, id, :handle_case, (case, context) => {
      case.issue_license(context.state.ties, context.today.day)
      [Event { kind: :license_issued }]
    })
  })
}

data Withdrawal is Json { reason: Prose }

// A clerk can clear away a duplicate or a bogus application, but can't stop a clock that has begun.
fn withdraw(user: SignedIn<Text>, request: Request, id: Str, new: Withdrawal) -> Response {
  database.write(request, user, (state, tx) => {
    desk.change_case(edit state, edit tx, id, :withdraw, (case, context) => {
      if context.caller.role is :clerk and not case.referrals.is_empty() {
        fail Refusal.applicant_only
      }

      spec was = case
      case.withdraw(context.today)
      proof desk.withdrawing_is_fair(was, case, context.caller.id, context.state, context.today)
      [Event { kind: :withdrawn, text: new.reason }]
    })
  })
}
