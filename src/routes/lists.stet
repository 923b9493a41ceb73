// Finding cases, and seeing what there is to do.
import json { Json }
import time
import server/http { Request, SignedIn }
import server/verbs { Verbs }
import ../access
import ../calendar { date_of }
import ../cases { Case, Status }
import ../parties { Party, TypedId }
import ../queues { Task, TaskKind }
import ../state { database }
import ./paging { Page, PageSize }

pub fn add_routes(edit router: http.Router<Text>) {
  router.read("GET /cases", list_cases)
  router.read("GET /queue", show_queue)
}

data Search is http.Query {
  status: Status?,
  business: TypedId?,
  from: Text = "",
  limit: PageSize = 50,
}

data Summary is Json {
  id: Text,
  status: Status,
  filed_on: time.Date,
  license_type: Text,
  business: Party,
}

fn list_cases(user: SignedIn<Text>, request: Request, search: Search) -> Page<Summary> {
  now = Clock.now()
  database.read(request, state => {
    caller = access.permit(state, user.id, :look)
    today = state.calendar.today(now)
    candidates = match caller.role {
      :applicant => state.cases.all_with_key(it => it.applicant, caller.id)
      :officer => state.cases.all_with_key(it => it.agency, caller.own_agency())
      :clerk | :administrator => state.cases.all_by(it => it.id)
    }

    business = search.business.map(parties.id_of)
    paging.of(candidates.reversed().page(search.from, search.limit, (id, saved) => {
      if business is some(wanted) and not saved.application.business.has_id(wanted) { return none }
      case = try access.visible_case(state, caller, saved, today)
      if search.status is not none and case.status() != search.status { return none }
      some(summarize(id, case))
    }))
  })
}

fn summarize(id: Str, case: Case) -> Summary {
  Summary {
    id,
    status: case.status(),
    filed_on: date_of(case.filed_on),
    license_type: case.application.license_type,
    business: case.application.business,
  }
}

data WantedTasks is http.Query { task: TaskKind?, offset: Size = 0, limit: PageSize = 50 }
data Queue is Json { items: List<Task>, total: Int }

fn show_queue(user: SignedIn<Text>, request: Request, wanted: WantedTasks) -> Queue {
  now = Clock.now()
  database.read(request, state => {
    caller = access.permit(state, user.id, :look)
    var tasks = queues.tasks_of(state, caller, state.calendar.today(now))
    if wanted.task is some(kind) { tasks.retain(task => task.task == kind) }
    rest = tasks[min(wanted.offset, tasks.size)..]
    Queue { items: copy rest.first_items(wanted.limit), total: tasks.size }
  })
}
