// Administrators supply each agency's terms.
import json { Json }
import server/http { Request, Response, SignedIn }
import server/verbs { Verbs }
import ../state { Agency, database }
import ../terms { Terms }
import ../words { Handle }

pub fn add_routes(edit router: http.Router<Text>) { router.write("PUT /agencies/:id", save) }

data AgencyView is Json { id: Text, name: Text, terms: Terms }

fn view(id: Str, agency: Agency) -> AgencyView {
  AgencyView { id, name: agency.name, terms: agency.terms }
}

fn save(caller: SignedIn<Text>, request: Request, id: Handle, agency: Agency) -> Response {
  database.write(request, caller, (state, _) => {
    status: u16 = if state.agencies.has(id) { 200 } else { 201 }
    state.agencies.put(id, agency)
    http.json_of(status, view(id, agency))
  })
}
