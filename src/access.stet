// Who is calling, and what they may do and see.
import codec
import error
import server/auth
import server/config
import server/http
import ./calendar { Today }
import ./cases { Case }
import ./people { Role }
import ./refusals { Refusal }
import ./state { State, database }
import ./ties { Ties }

// No person's handle has a colon, so nobody can be given an administrator's id.
const administrator_prefix: Str = "admin:"

pub fn sign_in(request: http.SignInRequest, administrators: config.Tokens) -> auth.SignIn<Text> {
  if auth.verify_token(request.bearer(), administrators) is some(proof) {
    return auth.by_proof_lookup(proof, proved => :found("{administrator_prefix}{proved.id}", 0))
  }

  auth.by_hash(request.bearer(), hash => {
    (id, _) =
      database.state().people.find(it => it.token_hash, codec.hex(hash)) else return :unknown
    :found(id, 0)
  })
}

pub type Action =
  | look
  | set_rules
  | add_applicant
  | manage_people
  | list_people
  | oversee_ties
  | apply
  | handle_case
  | review
  | withdraw

table may(role: Role, action: Action) -> Bool {
  _                        | :look                        => true
  :administrator           | :set_rules or :manage_people => true
  :administrator or :clerk | :add_applicant or :list_people or :oversee_ties => true
  :applicant               | :apply                       => true
  :clerk                   | :handle_case                 => true
  :officer                 | :review                      => true
  :applicant or :clerk     | :withdraw                    => true
  _                        | _                            => false
}

// Someone whose role allows what they're doing. Only an officer has an agency.
pub check Caller { pub id: Text, pub role: Role, pub agency: Text? }

// Fails with 403 unless the signed-in user's role allows the action.
pub fn permit(state: State, user_id: Str, action: Action) -> Caller {
  claim if succeeds { result.id == user_id and may(result.role, action) }
  claim if succeeds and result.role is not :administrator {
    state.people.row(user_id) is some(person)
      and (person.role, person.agency) == (result.role, result.agency)
  }

  caller = if user_id.starts_with(administrator_prefix) {
    Caller { id: user_id, role: :administrator, agency: none }
  } else {
    person = state.people.get(user_id) else panic("people are never removed")
    Caller { id: user_id, role: person.role, agency: person.agency }
  }

  if not may(caller.role, action) {
    fail error.forbidden("your role doesn't allow that", code: "not_allowed")
  }

  caller
}

pub fn Caller.own_agency(self) -> Text { @agency else panic("only an officer is asked for this") }

// An officer who has been transferred is still assigned their old referrals until a sweep reaches
// them, so a request or a decision needs this too. Call it after the step, whose own refusals come
// first, such as `not_referred` and `already_decided`. If it fails, the step isn't saved.
pub fn Caller.check_still_at(self, agency: Str) {
  claim succeeds == (@agency == agency)

  if @agency != agency { fail Refusal.not_assigned }
}

fn Caller.is_concerned_with(self, case: Case) -> Bool {
  match @role {
    :applicant => case.applicant == @id
    :officer => @agency is some(agency) and case.referrals.has(agency)
    :clerk | :administrator => true
  }
}

// Whether the caller may read what an agency and the applicant have written to each other.
pub fn Caller.sees_letters_of(self, agency: Str) -> Bool {
  @role is not :officer or @agency == agency
}

// Whether the caller may know which of an agency's officers have had the case.
pub fn Caller.sees_staff_of(self, agency: Str) -> Bool {
  @role is not :applicant and @sees_letters_of(agency)
}

// An applicant sees their own cases, an officer those referred to their agency, and other staff all
// of them. Nobody sees one that they have a tie to.
pub spec fn Caller.may_see(self, case: Case, ties: Ties) -> Bool {
  not case.has_tie(@id, ties)
    and (@role is not :applicant or case.applicant == @id)
    and (@role is not :officer or (@agency is some(agency) and case.referrals.has(agency)))
}

// Returns the case as it stands today, with any deemed decisions that haven't been saved yet, or
// none if the caller may not see it.
pub fn visible_case(state: State, caller: Caller, saved: Case, today: Today) -> Case? {
  claim (result is not none) == caller.may_see(saved, state.ties)
  claim if result is some(case) { case.is_settled_from(saved, today) }

  if not caller.is_concerned_with(saved) or saved.is_tied_to(caller.id, state.ties) { return none }
  var case = copy saved
  case.settle(today)
  case
}

// The same, by id. A case that isn't the caller's concern gets the same 404 as one that doesn't
// exist.
pub fn find_case(state: State, caller: Caller, id: Str, today: Today) -> Case {
  claim succeeds == (state.cases.row(id) is some(saved) and caller.may_see(saved, state.ties))
  claim if succeeds {
    state.cases.row(id) is some(saved) and result.is_settled_from(saved, today)
  }

  saved = error.found(state.cases.get(id))
  if not caller.is_concerned_with(saved) { fail error.not_found() }
  visible_case(state, caller, saved, today) else fail Refusal.conflict_of_interest.to_error()
}
