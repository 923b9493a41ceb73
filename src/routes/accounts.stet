// Adding people, and issuing and revoking their tokens.
import codec
import error
import json { Json }
import server/auth
import server/http { Request, Response, SignedIn }
import server/verbs { Verbs }
import ../access { Action }
import ../people { Person, Role }
import ../state { database }
import ../sweeps
import ../words { Handle, Name }
import ./paging { Page, Wanted }

pub fn add_routes(edit router: http.Router<Text>) {
  router.read("GET /me", show_me)
  router.read("GET /people", list)
  router.write("POST /people", add)
  router.write("POST /people/:id/token", replace_token)
  router.write("DELETE /people/:id/token", revoke_token)
  router.write("PUT /people/:id/agency", transfer)
}

data PersonView is Json { id: Text, name: Text, role: Role, agency: Text?, can_sign_in: Bool }

fn view(id: Str, person: Person) -> PersonView {
  Person { name, role, agency, token_hash } = person
  PersonView { id, name, role, agency, can_sign_in: token_hash is not none }
}

data Me is Json { id: Text, role: Role, agency: Text? }

fn show_me(user: SignedIn<Text>, request: Request) -> Me {
  database.read(request, state => {
    caller = access.permit(state, user.id, :look)
    Me { id: caller.id, role: caller.role, agency: caller.agency }
  })
}

fn list(user: SignedIn<Text>, request: Request, wanted: Wanted) -> Page<PersonView> {
  database.read(request, state => {
    _ = access.permit(state, user.id, :list_people)
    paging.of(state.people.all().page(wanted.from, wanted.limit, (id, person) => view(id, person)))
  })
}

data NewPerson is Json { id: Handle, name: Name, role: Role, agency: Handle? }

fn add(user: SignedIn<Text>, request: Request, new: NewPerson) -> Response {
  database.write(request, user, (state, tx) => {
    action: Action = if new.role is :applicant { :add_applicant } else { :manage_people }
    _ = access.permit(state, tx.user_id, action)
    error.check(new.role is not :administrator, "administrators are named in ADMIN_TOKENS")
    error.check((new.role is :officer) == (new.agency is not none), "officers alone have an agency")
    if new.agency is some(agency) {
      error.check(state.agencies.has(agency), "there's no such agency")
    }

    if state.people.has(new.id) { fail error.conflict("someone has that id", code: "id_taken") }

    token = auth.new_token()
    token_hash = codec.hex(token.hash)
    person = Person { name: new.name, role: new.role, agency: new.agency, token_hash }
    state.people.insert(new.id, person)
    http.json_of(201, view(new.id, person)).with_token("token", token)
  })
}

fn replace_token(user: SignedIn<Text>, request: Request, id: Str) -> Response {
  database.write(request, user, (state, tx) => {
    _ = access.permit(state, tx.user_id, :manage_people)
    var person = error.found(state.people.get(id))
    token = auth.new_token()
    person.token_hash = codec.hex(token.hash)
    state.people.put(id, person)
    http.json_of(201, view(id, person)).with_token("token", token)
  })
}

fn revoke_token(user: SignedIn<Text>, request: Request, id: Str) -> Response {
  response = database.write(request, user, (state, tx) => {
    _ = access.permit(state, tx.user_id, :manage_people)
    person = Person { ..error.found(state.people.get(id)), token_hash: none }
    state.people.put(id, person)
    sweeps.start(edit state, tx, id)
    tx.allow_when_full()
    http.empty(204)
  })

  sweeps.wait_for(user.id)
  response
}

data Transfer is Json { agency: Handle }

// An officer who moves keeps their id, and so their ties, which a new account wouldn't have.
fn transfer(user: SignedIn<Text>, request: Request, id: Str, new: Transfer) -> Response {
  response = database.write(request, user, (state, tx) => {
    _ = access.permit(state, tx.user_id, :manage_people)
    var person = error.found(state.people.get(id))
    error.check(person.role is :officer, "officers alone have an agency")
    error.check(state.agencies.has(new.agency), "there's no such agency")
    if person.agency != new.agency {
      person = Person { ..person, agency: new.agency }
      state.people.put(id, person)
      sweeps.start(edit state, tx, id)
      tx.withhold_stored_responses(id)
    }

    http.json_of(200, view(id, person))
  })

  sweeps.wait_for(user.id)
  response
}
