// The routes for the private list of internal systems.
import error
import json { Json }
import server/http { Request, Response }
import server/verbs { Verbs }
import /src/access { Engineer }
import /src/names { Slug }
import /src/screening
import /src/state { Aliases, System, database }

pub fn add_routes(edit router: http.Router<Text>) {
  router.read("GET /systems", list)
  router.write("PUT /systems/:id", save)
  router.write("DELETE /systems/:id", remove)
}

data SystemView is Json { id: Text, aliases: Aliases }
data SystemList is Json { systems: List<SystemView> }

fn list(_: Engineer, request: Request) -> SystemList {
  database.read(request, state => {
    rows = state.systems.all().to_list()
    SystemList { systems: rows.map(((id, system)) => SystemView { id, aliases: system.aliases }) }
  })
}

data SystemForm is Json { aliases: Aliases = [] }

fn save(engineer: Engineer, request: Request, id: Str, form: SystemForm) -> Response {
  _ = error.check_field("id", Slug.of(id), "must be lower-case letters, digits and hyphens")
  system = System { aliases: form.aliases }
  database.write(request, engineer.caller, (state, _) => {
    // A payment type's id and name are in each of its notices, so a clash would block them all.
    for (public_id, payment_type) in state.payment_types.all().to_list() {
      screening.keep_out(system.names(id), public_id)
      screening.keep_out(system.names(id), payment_type.name)
    }

    state.systems.put(id, system)
    http.json_of(200, SystemView { id, aliases: system.aliases })
  })
}

fn remove(engineer: Engineer, request: Request, id: Str) -> Response {
  database.write(request, engineer.caller, (state, _) => {
    _ = error.found(state.systems.get(id))
    if state.uses_system(id) {
      fail error.conflict("That system is in use.", code: "in_use")
    }

    state.systems.remove(id)
    http.empty(204)
  })
}
