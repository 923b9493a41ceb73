// One agency's review of a case: who has it, and what they decide.
import json { Json }
import server/http { Request, Response, SignedIn }
import server/verbs { Verbs }
import ../desk
import ../history { Event, Kind }
import ../refusals { Refusal }
import ../state { database }
import ../terms { Verdict }
import ../words { Handle, Prose }

pub fn add_routes(edit router: http.Router<Text>) {
  router.write("PUT /cases/:id/referrals/:agency/officer", assign)
  router.write("POST /cases/:id/referrals/:agency/take", take_up)
  router.write("POST /cases/:id/referrals/:agency/decision", decide)
}

data Assignment is Json { officer: Handle }

fn assign(
  user: SignedIn<Text>,
  request: Request,
  id: Str,
  agency: Str,
  new: Assignment,
) -> Response {
  database.write(request, user, (state, tx) => {
    desk.change_case(edit state, edit tx, id, :handle_case, (case, context) => {
      if not desk.can_act_for(context.state, new.officer, agency) { fail Refusal.unknown_officer }
      case.assign(agency, new.officer, context.state.ties, context.today)
      [Event { kind: :assigned, agency, officer: new.officer }]
    })
  })
}

// An officer can take up a referral that nobody has. Only a clerk can take one from a colleague.
fn take_up(user: SignedIn<Text>, request: Request, id: Str, agency: Str) -> Response {
  database.write(request, user, (state, tx) => {
    desk.change_case(edit state, edit tx, id, :review, (case, context) => {
      if context.caller.agency != agency { fail Refusal.other_agency }
      earlier_assignee = case.referrals.get(agency)?.assignee()

      // An officer who can never have it is told that first.
      case.assign(agency, context.caller.id, context.state.ties, context.today)
      if earlier_assignee is not none { fail Refusal.already_assigned }
      [Event { kind: :assigned, agency, officer: context.caller.id }]
    })
  })
}

data NewDecision is Json { verdict: Verdict, reason: Prose? }
  where verdict is :approved or reason is not none, "a refusal needs a reason"

fn decide(
  user: SignedIn<Text>,
  request: Request,
  id: Str,
  agency: Str,
  new: NewDecision,
) -> Response {
  database.write(request, user, (state, tx) => {
    desk.change_case(edit state, edit tx, id, :review, (case, context) => {
      case.decide(
        agency, context.caller.id, new.verdict, new.reason, context.state.ties, context.today,
      )
      context.caller.check_still_at(agency)
      kind: Kind = match new.verdict {
        :approved => :approved
        :refused => :refused
      }

      [Event { kind, agency, text: new.reason }]
    })
  })
}
