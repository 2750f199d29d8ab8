// The routes for the private timeline of planned work, which is kept in the form of faults.
import error
import json { Json }
import server/http { Request, Response }
import server/verbs { Verbs }
import /src/access { Engineer }
import /src/minutes { Stamp }
import /src/names { Slug }
import /src/outages { Fault }
import /src/spans { Span }
import /src/state { State, database }
import ./faults { FaultView, Wanted, view_of }
import ./refusals

pub fn add_routes(edit router: http.Router<Text>) {
  router.read("GET /maintenance", list)
  router.write("POST /maintenance", add)
  router.write("PATCH /maintenance/:id", correct)
  router.write("DELETE /maintenance/:id", remove)
}

data WorkPage { maintenance: List<FaultView>, next: Text? }
WorkPage is Json { writes_null = true }

fn list(_: Engineer, request: Request, wanted: Wanted) -> WorkPage {
  database.read(request, state => {
    page = faults.page_of(state.maintenance, wanted)
    WorkPage { maintenance: page.items, next: page.next }
  })
}

data WorkForm is Json { system: Slug, start: Stamp, end: Stamp }

fn WorkForm.of(work: Fault) -> WorkForm {
  WorkForm {
    system: work.system,
    start: Stamp { minute: work.span.start },
    end: Stamp { minute: work.span.end },
  }
}

fn WorkForm.checked(self, state: State, clock: Moment) -> Fault {
  if not state.systems.has(@system) { fail refusals.unknown_system() }
  (start, end) = (@start.minute, @end.minute)
  error.check(start < end, "Planned work has to end after it starts.", code: "bad_order")
  time_left = minutes.start_of(end) - clock
  error.check(time_left > 0s, "Planned work has to end in the future.", code: "in_past")
  error.check(time_left <= 24h * 366, "Planned work has to end within 366 days.", code: "too_far")
  Fault { system: @system, span: Span { start, end } }
}

fn add(engineer: Engineer, request: Request, form: WorkForm) -> Response {
  database.write(request, engineer.caller, (state, tx) => {
    work = form.checked(state, tx.now)
    id = tx.new_id()
    state.maintenance.insert(id, work)
    http.json_of(201, view_of(id, work))
  })
}

fn correct(engineer: Engineer, request: Request, id: Str, patch: http.Patch<WorkForm>) -> Response {
  database.write(request, engineer.caller, (state, tx) => {
    form = patch.applied_to(WorkForm.of(error.found(state.maintenance.get(id))))
    work = form.checked(state, tx.now)
    state.maintenance.put(id, work)
    http.json_of(200, view_of(id, work))
  })
}

fn remove(engineer: Engineer, request: Request, id: Str) -> Response {
  database.write(request, engineer.caller, (state, _) => {
    _ = error.found(state.maintenance.get(id))
    state.maintenance.remove(id)
    http.empty(204)
  })
}
