// The routes for the public list of payment types.
import error
import json { Json }
import server/http { Anyone, Request, Response }
import server/verbs { Verbs }
import /src/access { Officer }
import /src/minutes { Stamp }
import /src/names { Name, Slug }
import /src/readable { is_readable }
import /src/screening
import /src/state { PaymentType, State, database }

pub fn add_routes(edit router: http.Router<Text>) {
  router.read("GET /payment-types", list)
  router.write("DELETE /payment-types/:id", remove)

  // These screen their text, which can take most of a second at the quota of systems.
  router.with(http.Options { cpu: 5s }, group => {
    group.write("POST /payment-types", add)
    group.write("PATCH /payment-types/:id", rename)
  })
}

pub data PaymentTypeView is Json { id: Text, name: Text, tracked_from: Stamp }
pub data PaymentTypeList is Json { payment_types: List<PaymentTypeView> }

fn view_of(id: Str, payment_type: PaymentType) -> PaymentTypeView {
  PaymentTypeView {
    id,
    name: payment_type.name,
    tracked_from: Stamp { minute: payment_type.tracked_from },
  }
}

fn list(_: Anyone, request: Request) -> PaymentTypeList {
  database.read(request, state => type_list(state))
}

pub fn type_list(state: State) -> PaymentTypeList {
  PaymentTypeList {
    payment_types: state.payment_types.all().to_list().map(((id, row)) => view_of(id, row)),
  }
}

// A stored name stays a plain Name, since it may be older than this rule.
type ReadableName = Name where is_readable(it), "can't be invisible, or have a control character"

data NewPaymentType is Json { id: Slug, name: ReadableName, tracked_from: Stamp }

fn add(officer: Officer, request: Request, new: NewPaymentType) -> Response {
  payment_type = PaymentType { name: new.name, tracked_from: new.tracked_from.minute }
  database.write(request, officer.caller, (state, tx) => {
    has_begun = payment_type.tracked_from <= minutes.containing(tx.now)
    error.check(has_begun, "Tracking can't begin in the future.", code: "in_future")
    if state.payment_types.has(new.id) { fail error.conflict("That id is in use.", code: "taken") }

    internal_names = state.internal_names()
    screening.check_public(internal_names, new.id)
    screening.check_public(internal_names, new.name)
    state.payment_types.insert(new.id, payment_type)
    http.json_of(201, view_of(new.id, payment_type))
  })
}

data NewName is Json { name: ReadableName }

fn rename(officer: Officer, request: Request, id: Str, new: NewName) -> Response {
  database.write(request, officer.caller, (state, _) => {
    payment_type = PaymentType { ..error.found(state.payment_types.get(id)), name: new.name }
    screening.check_public(state.internal_names(), new.name)
    state.payment_types.put(id, payment_type)
    http.json_of(200, view_of(id, payment_type))
  })
}

fn remove(officer: Officer, request: Request, id: Str) -> Response {
  database.write(request, officer.caller, (state, _) => {
    _ = error.found(state.payment_types.get(id))
    if state.uses_payment_type(id) {
      fail error.conflict("That payment type is in use.", code: "in_use")
    }

    state.payment_types.remove(id)
    http.empty(204)
  })
}
