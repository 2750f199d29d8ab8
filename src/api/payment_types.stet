// The routes for the public list of payment types.
import json { Json }
import server/http { Anyone, Request }
import server/verbs { Verbs }
import /src/minutes { Stamp }
import /src/state { database, PaymentType }

pub fn add_routes(edit router: http.Router<Text>) { router.read("GET /payment-types", list) }

data PaymentTypeView is Json { id: Text, name: Text, tracked_from: Stamp }
data PaymentTypeList is Json { payment_types: List<PaymentTypeView> }

fn view_of(id: Str, payment_type: PaymentType) -> PaymentTypeView {
  PaymentTypeView {
    id,
    name: payment_type.name,
    tracked_from: Stamp { minute: payment_type.tracked_from },
  }
}

fn list(_: Anyone, request: Request) -> PaymentTypeList {
  database.read(request, state => {
    PaymentTypeList {
      payment_types: state.payment_types.all().to_list().map(((id, row)) => view_of(id, row)),
    }
  })
}
