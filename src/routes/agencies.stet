// Administrators supply each agency's terms.
import json { Json }
import server/http { Request, Response, SignedIn }
import server/verbs { Verbs }
import ../access
import ../state { Agency, database }
import ../terms { Terms }
import ../words { Handle }
import ./paging { Page, Wanted }

pub fn add_routes(edit router: http.Router<Text>) {
  router.read("GET /agencies", list)

  // allow(mass-assignment): an administrator sets all of an agency's fields
  router.write("PUT /agencies/:id", save)
}

data AgencyView is Json { id: Text, name: Text, terms: Terms }

fn view(id: Str, agency: Agency) -> AgencyView {
  AgencyView { id, name: agency.name, terms: agency.terms }
}

fn list(_: SignedIn<Text>, request: Request, wanted: Wanted) -> Page<AgencyView> {
  database.read(request, state => {
    paging.of(
      state.agencies.all().page(wanted.from, wanted.limit, (id, agency) => view(id, agency))
    )
  })
}

fn save(user: SignedIn<Text>, request: Request, id: Handle, agency: Agency) -> Response {
  database.write(request, user, (state, tx) => {
    _ = access.permit(state, tx.user_id, :set_rules)
    status: u16 = if state.agencies.has(id) { 200 } else { 201 }
    state.agencies.put(id, agency)
    http.json_of(status, view(id, agency))
  })
}
