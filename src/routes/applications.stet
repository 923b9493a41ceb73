// Filing an application, and following its case.
import error
import json { Json }
import server/http { Request, Response, SignedIn }
import server/store
import server/verbs { Verbs }
import ../access { Caller }
import ../cases { Application, Case }
import ../desk
import ../history { Event }
import ../parties { TypedParty }
import ../state { State, database }
import ../views { CaseView, EntryView }
import ../words { Name, Prose }
import ./paging { Page, Wanted }

const max_cases_per_applicant = 1000

pub fn add_routes(edit router: http.Router<Text>) {
  router.write("POST /cases", file)
  router.read("GET /cases/:id", show)
  router.read("GET /cases/:id/history", show_history)
}

type Owners = List<TypedParty> where 1 <= it.size <= 100

data NewCase is Json {
  license_type: Name,
  description: Prose,
  business: TypedParty,
  owners: Owners,
}

fn file(user: SignedIn<Text>, request: Request, new: NewCase) -> Response {
  database.write(request, user, (state, tx) => {
    caller = access.permit(state, tx.user_id, :apply)
    if state.cases.count_by(it => it.applicant, caller.id) >= max_cases_per_applicant {
      fail error.conflict(
        "an applicant may file {max_cases_per_applicant} cases",
        code: "over_quota",
      )
    }

    id = tx.new_id()
    if state.cases.has(id) { panic("a new id isn't in use") }
    today = state.calendar.today(tx.now)
    application = Application {
      license_type: new.license_type,
      description: new.description,
      business: new.business.party(),
    }

    case = Case(caller.id, today.day, application, new.owners.map(owner => owner.party()))
    desk.save(edit state, tx, id, case, [Event { kind: :filed }], caller.id, today)
    http.json_of(201, views.of_case(caller, id, case, state.ties, today))
  })
}

fn show(user: SignedIn<Text>, request: Request, id: Str) -> CaseView {
  now = Clock.now()
  database.read(request, state => {
    caller = access.permit(state, user.id, :look)
    today = state.calendar.today(now)
    views.of_case(caller, id, access.find_case(state, caller, id, today), state.ties, today)
  })
}

fn show_history(
  user: SignedIn<Text>,
  request: Request,
  id: Str,
  wanted: Wanted,
) -> Page<EntryView> {
  now = Clock.now()
  database.read(request, state => {
    caller = access.permit(state, user.id, :look)
    case = access.find_case(state, caller, id, state.calendar.today(now))
    var page = history_page(state, caller, id, wanted)

    // Deemed decisions that haven't been saved yet go at the end, where they will be saved.
    if page.next is none {
      saved = error.found(state.cases.get(id))
      page.items += history.deemed_since(saved, case)
        .filter_map(entry => views.of_entry(caller, entry))
    }

    paging.of(page)
  })
}

// The store's own cursor would give away how many entries were left out, as after a recusal. This
// one is the number that the caller has been shown.
fn history_page(state: State, caller: Caller, id: Str, wanted: Wanted) -> store.Page<EntryView> {
  shown = Size.of(wanted.from.to_int() else 0) else 0
  var passed = 0, first = 0
  for row in state.history.entries.all().under(id) {
    if passed == shown { break }
    first = row.key().1 + 1
    if views.of_entry(caller, row.value()) is not none { passed += 1 }
  }

  rest = state.history.entries.all().under(id).from((id, first))
  var page = rest.page("", wanted.limit, (_, entry) => views.of_entry(caller, entry))
  if page.next is not none { page.next = "{shown + page.items.size}" }
  page
}
