// The routes for the private timeline of faults.
import error
import json { Json }
import server/http { Request, Response }
import server/store
import server/verbs { Verbs }
import /src/access { Engineer }
import /src/minutes { Stamp, no_end }
import /src/names { Slug }
import /src/outages { Fault }
import /src/spans { Span }
import /src/state { State, database }
import ./paging { PageSize }
import ./refusals

pub fn add_routes(edit router: http.Router<Text>) {
  router.read("GET /faults", list)
  router.write("POST /faults", add)
  router.write("PATCH /faults/:id", correct)
  router.write("DELETE /faults/:id", remove)
}

pub data FaultView { id: Text, system: Slug, start: Stamp, end: Stamp? }
pub FaultView is Json { writes_null = true }

data FaultPage { faults: List<FaultView>, next: Text? }
FaultPage is Json { writes_null = true }

pub fn view_of(id: Str, fault: Fault) -> FaultView {
  FaultForm { system, start, end } = FaultForm.of(fault)
  FaultView { id, system, start, end }
}

pub data Wanted is http.Query {
  system: Text?,
  from: Text = "",
  limit: PageSize = paging.usual_size,
}

fn list(_: Engineer, request: Request, wanted: Wanted) -> FaultPage {
  database.read(request, state => {
    page = page_of(state.faults, wanted)
    FaultPage { faults: page.items, next: page.next }
  })
}

pub fn page_of(entries: store.Table<Text, Fault>, wanted: Wanted) -> store.Page<FaultView> {
  entries.all().reversed().page(wanted.from, wanted.limit, (id, fault) => {
    if wanted.system is some(system) and system != fault.system { return none }
    view_of(id, fault)
  })
}

// A fault has no `end` while the system is still down.
data FaultForm is Json { system: Slug, start: Stamp, end: Stamp? }

fn FaultForm.of(fault: Fault) -> FaultForm {
  FaultForm {
    system: fault.system,
    start: Stamp { minute: fault.span.start },
    end: Stamp.of_end(fault.span.end),
  }
}

fn FaultForm.checked(self, state: State, clock: Moment) -> Fault {
  if not state.systems.has(@system) { fail refusals.unknown_system() }
  (start, end) = (@start.minute, @end?.minute else no_end)
  error.check(start < end, "A fault has to end after it starts.", code: "bad_order")
  has_happened = (@end else @start).minute <= minutes.containing(clock)
  error.check(has_happened, "A fault can't start or end in the future.", code: "in_future")
  Fault { system: @system, span: Span { start, end } }
}

fn add(engineer: Engineer, request: Request, form: FaultForm) -> Response {
  database.write(request, engineer.caller, (state, tx) => {
    fault = form.checked(state, tx.now)
    id = tx.new_id()
    state.faults.insert(id, fault)
    http.json_of(201, view_of(id, fault))
  })
}

fn correct(
  engineer: Engineer,
  request: Request,
  id: Str,
  patch: http.Patch<FaultForm>,
) -> Response {
  database.write(request, engineer.caller, (state, tx) => {
    form = patch.applied_to(FaultForm.of(error.found(state.faults.get(id))))
    fault = form.checked(state, tx.now)
    state.faults.put(id, fault)
    http.json_of(200, view_of(id, fault))
  })
}

fn remove(engineer: Engineer, request: Request, id: Str) -> Response {
  database.write(request, engineer.caller, (state, _) => {
    _ = error.found(state.faults.get(id))
    state.faults.remove(id)
    http.empty(204)
  })
}
