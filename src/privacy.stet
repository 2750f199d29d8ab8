// Proves that no public reply depends on the systems, the maps, the faults or the planned work.
// None of this runs. Each public handler only passes its inputs to the function that's compared
// here, so put any new logic in that function.
import time { YearMonth }
import ./api/availability
import ./api/notices
import ./api/payment_types
import ./drafts { Topic }
import ./minutes { Minute }
import ./state { State }

// The routes that anyone may call. main.stet claims that there are no others. Each one that reads
// the State needs a case of `Get`.
pub spec fn is_public(route: Str) -> Bool {
  route is "POST /login" | "GET /healthz" | "GET /payment-types" | "GET /notices"
    | "GET /notices/:id" | "GET /notices/:id/versions/:version" | "GET /availability/:id"
    | "GET /availability/:id/:month" | "GET /announcements" | "GET /announcements/:id"
    | "GET /announcements/:id/versions/:version"
}

pub type Get =
  | type_list
  | notice_page(notices.Wanted)
  | announcement_page(wanted: notices.Wanted, timing: notices.Timing, now: Minute)
  | latest(topic: Topic, id: Text)
  | version(topic: Topic, id: Text, version: Int)
  | month_list(id: Text, now: Minute)
  | month(id: Text, month: YearMonth, wanted: availability.Wanted, now: Minute)

// Replacing all that's private with anything else changes neither a reply nor a refusal.
pub fn private_data_changes_no_reply(state: State, take other: State, get: Get) -> ProofOnly<Bool>
    fails nothing {
  claim result

  // A table that's added later counts as private until it's listed here.
  twin = State {
    ..other,
    payment_types: copy state.payment_types,
    notices: copy state.notices,
    earlier_versions: copy state.earlier_versions,
    figure_amendments: copy state.figure_amendments,
  }

  match get {
    :type_list => agree(state, twin, world => payment_types.type_list(world))
    :notice_page(wanted) => agree(state, twin, world => notices.notice_page(world, wanted))
    :announcement_page(wanted, timing, now) =>
      agree(state, twin, world => notices.announcement_page(world, wanted, timing, now))
    :latest(topic, id) => agree(state, twin, world => notices.latest_view(world, topic, id))
    :version(topic, id, version) =>
      agree(state, twin, world => notices.version_view(world, topic, id, version))
    :month_list(id, now) => agree(state, twin, world => availability.month_list(world, id, now))
    :month(id, month, wanted, now) =>
      agree(state, twin, world => availability.month_view(world, id, month, wanted, now))
  }
}

fn agree<T, E>(a: State, b: State, reply: fn(State) -> T fails E) -> ProofOnly<Bool> {
  (first, second) = (outcome(() => reply(a)), outcome(() => reply(b)))
  proof_only(identical(first, second))
}

type Outcome<T, E> = replied(T) | refused(E)

fn outcome<T, E>(reply: fn() -> T fails E) -> Outcome<T, E> {
  :replied(reply() catch refusal { return :refused(refusal) })
}
