// What really happened to a payment type, going by the stored faults and its stored map.
import ./outages { Downtime, Period, Requirement, Status, are_in_order, reports }
import ./state { State }

spec fn was_down(state: State, system: Str, minute: Int) -> Bool {
  any id: Text {
    state.faults.row(id) is some(fault) and fault.system == system and fault.span.has(minute)
  }
}

spec fn was_lost(state: State, requirement: Requirement, minute: Int) -> Bool {
  was_down(state, requirement.system, minute)
    and every backup in requirement.backups { was_down(state, backup, minute) }
}

spec fn was_every_route_down(state: State, payment_type: Str, minute: Int) -> Bool {
  state.maps.row(payment_type) is some(map) and any era in map.eras {
    era.span.has(minute) and every route in era.routes {
      any requirement in route.requires { was_lost(state, requirement, minute) }
    }
  }
}

spec fn was_usual_system_down(state: State, payment_type: Str, minute: Int) -> Bool {
  state.maps.row(payment_type) is some(map) and any era in map.eras {
    era.span.has(minute) and any route in era.routes {
      any requirement in route.requires { was_down(state, requirement.system, minute) }
    }
  }
}

// Whether the payment type had that status in that minute.
pub spec fn happened(state: State, payment_type: Str, status: Status, minute: Int) -> Bool {
  is_unavailable = was_every_route_down(state, payment_type, minute)
  match status {
    :unavailable => is_unavailable
    :degraded => not is_unavailable and was_usual_system_down(state, payment_type, minute)
  }
}

pub spec fn is_downtime_of(state: State, downtime: Downtime) -> Bool {
  every system: Text, minute: Int {
    downtime.is_down(system, minute) == was_down(state, system, minute)
  }
}

pub fn downtime_of(state: State) -> Downtime {
  claim is_downtime_of(state, result)

  Downtime.of(state.faults.all().values())
}

pub fn periods(state: State, payment_type: Str, downtime: Downtime) -> List<Period> {
  proved require is_downtime_of(state, downtime)
  claim are_in_order(result)
  claim every status: Status, minute: Int {
    reports(result, status, minute) == happened(state, payment_type, status, minute)
  }

  map = state.maps.get(payment_type) else return []
  derived = outages.derive(map.eras, downtime)
  prove every requirement: Requirement, minute: Int {
    downtime.can_meet(requirement, minute) == not was_lost(state, requirement, minute)
  }

  prove every minute: Int {
    derived.unavailable.has(minute) == was_every_route_down(state, payment_type, minute)
  }

  prove every minute: Int {
    derived.degraded.has(minute) == happened(state, payment_type, :degraded, minute)
  }

  derived.periods()
}
