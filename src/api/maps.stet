// The routes for each payment type's private map of required systems and their backups.
import error
import json { Json }
import server/http { Request, Response }
import server/verbs { Verbs }
import /src/access { Engineer }
import /src/minutes { Minute, Stamp, no_end }
import /src/outages { Era, Eras, Routes }
import /src/spans { Span }
import /src/state { RouteMap, database }
import ./refusals

pub fn add_routes(edit router: http.Router<Text>) {
  router.read("GET /maps/:id", show)
  router.with(http.Options { max_body: 256 << 10 }, group => group.write("PUT /maps/:id", save))
  router.write("DELETE /maps/:id", remove)
}

// `routes` are those that the payment type had when its tracking began.
data MapForm is Json { routes: Routes, changes: List<RouteChange> = [] }
data RouteChange { from: Stamp, routes: Routes }

fn MapForm.of(eras: Eras) -> MapForm {
  changes =
    eras[1..].map(era => RouteChange { from: Stamp { minute: era.span.start }, routes: era.routes })
  MapForm { routes: eras[0].routes, changes }
}

// A change can't be entered ahead of time, or an ongoing fault would be judged by routes that don't
// exist yet.
fn MapForm.eras(self, tracked_from: Minute, now: Minute) -> Eras {
  var eras = List<Era>(), start = tracked_from, routes = @routes
  for change in @changes {
    end = change.from.minute
    error.check(start < end, "Changes must be in order, and after tracked_from.", code: "bad_order")
    error.check(end <= now, "A change can't be in the future.", code: "in_future")
    eras.push(Era { span: Span { start, end }, routes })
    start = end
    routes = change.routes
  }

  eras.push(Era { span: Span { start, end: no_end }, routes })
  eras
}

fn show(_: Engineer, request: Request, id: Str) -> MapForm {
  database.read(request, state => MapForm.of(error.found(state.maps.get(id)).eras))
}

fn save(engineer: Engineer, request: Request, id: Str, form: MapForm) -> Response {
  database.write(request, engineer.caller, (state, tx) => {
    payment_type = error.found(state.payment_types.get(id))
    map = RouteMap { eras: form.eras(payment_type.tracked_from, minutes.containing(tx.now)) }
    if not map.systems().all(system => state.systems.has(system)) { fail refusals.unknown_system() }
    state.maps.put(id, map)
    http.json_of(200, MapForm.of(map.eras))
  })
}

fn remove(engineer: Engineer, request: Request, id: Str) -> Response {
  database.write(request, engineer.caller, (state, _) => {
    _ = error.found(state.maps.get(id))
    state.maps.remove(id)
    http.empty(204)
  })
}
