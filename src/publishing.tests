// Plays any series of corrections and releases, and compares the public record with a model that
// goes minute by minute.
import time { YearMonth }
import server/saved_state
import ./figures
import ./minutes { no_end }
import ./outages { Era, Fault, Requirement, Route, Status }
import ./samples { SmallSpan, between, horizon }
import ./state { PaymentType, RouteMap }

type Gateway = north | south
type FaultNumber = Int where 0 <= it < 6

type Step =
  | enter(FaultNumber, Gateway, SmallSpan)
  | remove(FaultNumber)
  | release_one(u8)
  | release_all

// Cards can go through either gateway.
fn new_state() -> State {
  routes = Gateway.all.map(gateway => Route { requires: [Requirement { system: gateway.name }] })
  var state = State {}
  state.payment_types.put("cards", PaymentType { name: "Cards", tracked_from: 0 })
  state.maps.put("cards", RouteMap { eras: [Era { span: between(0, no_end), routes }] })
  state
}

// Returns false if there was no draft to release.
fn release_one(edit state: State, edit tx: Tx, choice: Int) -> Bool {
  waiting = pending(state, ["cards"], now: horizon, limit: horizon)
  if waiting.is_empty() { return false }
  chosen = find(state, waiting[choice % waiting.size].id(), now: horizon)
  _ = release(edit state, edit tx, chosen, "Sorry.")

  // A release settles its own draft, and leaves the others as they were.
  expect pending(state, ["cards"], now: horizon, limit: horizon)
    == waiting.filter(other => other != chosen)
  true
}

fn true_statuses(state: State, minute: Int) -> List<Status> {
  faults = state.faults.all().values().filter(fault => fault.span.has(minute))
  match Gateway.all.count(gateway => faults.any(fault => fault.system == gateway.name)) {
    0 => []
    1 => [:degraded]
    else => [:unavailable]
  }
}

fn told_statuses(state: State, minute: Int) -> List<Status> {
  periods = state.notices.all().values().flat_map(notice => notice.periods)
  periods.filter(period => period.span.has(minute)).map(period => period.status)
}

fn expect_consistent_record(state: State) {
  var unavailable = 0, degraded = 0
  for minute in 0..horizon {
    told = told_statuses(state, minute)
    expect told.size <= 1
    unavailable += Int(told.has(:unavailable))
    degraded += Int(told.has(:degraded))
  }

  // The amendments lead from a clean month to what the notices now say, with no step missing.
  var shown = (0, 0)
  for amendment in state.figure_amendments.all().values() {
    expect (amendment.before.unavailable_minutes, amendment.before.degraded_minutes) == shown
    shown = (amendment.after.unavailable_minutes, amendment.after.degraded_minutes)
  }

  month = YearMonth { year: 1970, month: 1 }
  figure = figures.for_month(state.released_periods("cards"), month, 0, horizon)
  expect shown == (unavailable, degraded)
  expect shown == (figure.unavailable_minutes, figure.degraded_minutes)
}

test "the public record is always consistent, and is true once every draft is released" (
  steps: List<Step>,
) {
  var state = new_state(), tx = saved_state.fake_tx("olga", minutes.start_of(horizon))
  for step in steps + [Step.release_all] {
    match step {
      :enter(number, gateway, sample) =>
        state.faults.put("{number}", Fault { system: gateway.name, span: sample.span() })
      :remove(number) => state.faults.remove("{number}")
      :release_one(choice) => _ = release_one(edit state, edit tx, choice)
      :release_all => while release_one(edit state, edit tx, 0) {}
    }

    expect_consistent_record(state)
  }

  for minute in 0..horizon {
    expect told_statuses(state, minute) == true_statuses(state, minute)
  }
}
