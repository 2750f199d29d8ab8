// What the public should be told of a payment type, going by its stored map, and by the faults or
// the planned work.
import ./drafts { Topic }
import ./minutes { Minute }
import ./outages { Downtime, Fault, Outages, Period, Requirement, Status, are_in_order, reports }
import ./spans { MinuteSet, Span }
import ./state { State }

spec fn entry(state: State, topic: Topic, id: Str) -> Fault? {
  match topic {
    :incident => state.faults.row(id)
    :maintenance => state.maintenance.row(id)
  }
}

spec fn is_down(state: State, topic: Topic, system: Str, minute: Int) -> Bool {
  any id: Text {
    entry(state, topic, id) is some(fault) and fault.system == system and fault.span.has(minute)
  }
}

spec fn is_lost(state: State, topic: Topic, requirement: Requirement, minute: Int) -> Bool {
  is_down(state, topic, requirement.system, minute)
    and every backup in requirement.backups { is_down(state, topic, backup, minute) }
}

spec fn is_every_route_down(state: State, topic: Topic, payment_type: Str, minute: Int) -> Bool {
  state.maps.row(payment_type) is some(map) and any era in map.eras {
    era.span.has(minute) and every route in era.routes {
      any requirement in route.requires { is_lost(state, topic, requirement, minute) }
    }
  }
}

spec fn is_usual_system_down(state: State, topic: Topic, payment_type: Str, minute: Int) -> Bool {
  state.maps.row(payment_type) is some(map) and any era in map.eras {
    era.span.has(minute) and any route in era.routes {
      any requirement in route.requires { is_down(state, topic, requirement.system, minute) }
    }
  }
}

// Whether the faults, or else the planned work, give the payment type that status in that minute.
pub spec fn implies(
  state: State,
  topic: Topic,
  payment_type: Str,
  status: Status,
  minute: Int,
) -> Bool {
  is_unavailable = is_every_route_down(state, topic, payment_type, minute)
  match status {
    :unavailable => is_unavailable
    :degraded => not is_unavailable and is_usual_system_down(state, topic, payment_type, minute)
  }
}

// Whether the public should be told that the payment type has that status in that minute. Once a
// minute has begun, it stays as it was announced.
pub spec fn should_tell(
  state: State,
  topic: Topic,
  payment_type: Str,
  status: Status,
  minute: Int,
  last_begun: Int,
) -> Bool {
  if topic is :maintenance and minute <= last_begun {
    state.tells(topic, payment_type, status, minute)
  } else {
    implies(state, topic, payment_type, status, minute)
  }
}

pub spec fn is_downtime_of(state: State, topic: Topic, downtime: Downtime) -> Bool {
  every system: Text, minute: Int {
    downtime.is_down(system, minute) == is_down(state, topic, system, minute)
  }
}

pub fn downtime_of(state: State, topic: Topic) -> Downtime {
  claim is_downtime_of(state, topic, result)

  match topic {
    :incident => Downtime.of(state.faults.all().values())
    :maintenance => Downtime.of(state.maintenance.all().values())
  }
}

pub fn periods(
  state: State,
  topic: Topic,
  payment_type: Str,
  downtime: Downtime,
  last_begun: Minute,
) -> List<Period> {
  proved require is_downtime_of(state, topic, downtime)
  claim are_in_order(result)
  claim every status: Status, minute: Int {
    reports(result, status, minute)
      == should_tell(state, topic, payment_type, status, minute, last_begun)
  }

  derived = outages_of(state, topic, payment_type, downtime)
  match topic {
    :incident => derived.periods()
    :maintenance => {
      announced = state.announced_periods(payment_type)
      Outages {
        unavailable: switch_after(
          last_begun,
          outages.minutes_with(announced, :unavailable),
          derived.unavailable,
        ),
        degraded: switch_after(
          last_begun,
          outages.minutes_with(announced, :degraded),
          derived.degraded,
        ),
      }.periods()
    }
  }
}

// The minutes of `earlier` up to and including `last_begun`, and then those of `later`.
fn switch_after(last_begun: Minute, earlier: MinuteSet, later: MinuteSet) -> MinuteSet {
  claim every minute: Int {
    result.has(minute) == if minute <= last_begun { earlier.has(minute) } else { later.has(minute) }
  }

  begun = MinuteSet.of([Span { start: 0, end: last_begun + 1 }])
  earlier.intersection(begun).union(later.without(begun))
}

fn outages_of(state: State, topic: Topic, payment_type: Str, downtime: Downtime) -> Outages {
  proved require is_downtime_of(state, topic, downtime)
  claim every minute: Int {
    result.unavailable.has(minute) == implies(state, topic, payment_type, :unavailable, minute)
  }

  claim every minute: Int {
    result.degraded.has(minute) == implies(state, topic, payment_type, :degraded, minute)
  }

  map = state.maps.get(payment_type) else return outages.derive([], downtime)
  derived = outages.derive(map.eras, downtime)
  prove every requirement: Requirement, minute: Int {
    downtime.can_meet(requirement, minute) == not is_lost(state, topic, requirement, minute)
  }

  prove every minute: Int {
    derived.unavailable.has(minute) == is_every_route_down(state, topic, payment_type, minute)
  }

  derived
}
