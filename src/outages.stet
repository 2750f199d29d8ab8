// Works out when a payment type was degraded or unavailable, from its map and the systems' faults.
import json { Json }
import ./names { Slug }
import ./spans { MinuteSet, Span, covers }

// A period in which one system was down, or is planned to be.
pub data Fault { system: Slug, span: Span }

// A system that a route can't do without, unless one of its backups takes over.
pub data Requirement is Json { system: Slug, backups: Backups = [] }

// One way to carry a payment.
pub data Route is Json { requires: Requirements }

pub type Backups = List<Slug> where it.size <= 4
pub type Requirements = List<Requirement> where 1 <= it.size <= 20

// With no routes at all, "every route was down" would always be true.
pub type Routes = List<Route> where 1 <= it.size <= 10

// The routes that a payment type had for a time. A fault is judged by the routes of its own time,
// so a backup that's added today doesn't undo last month's outage.
pub data Era { span: Span, routes: Routes }

// Each era begins as the one before it ends.
pub type Eras = List<Era>
  where it.size >= 1 and every at in 1..it.size { it[at - 1].span.end == it[at].span.start }

// When each system was down.
pub type Downtime { by_system: Map<Text, MinuteSet> }

pub fn Downtime.of(faults: [Fault]) -> Downtime {
  claim every system: Text, minute: Int {
    result.is_down(system, minute)
      == any fault in faults { fault.system == system and fault.span.has(minute) }
  }

  entered = times_by_system(faults)
  var by_system = Map<Text, MinuteSet>()
  for system, times in entered {
    invariant every id: Text, minute: Int {
      (by_system.get(id) is some(down) and down.has(minute))
        == (not _rest.has(id) and entered.get(id) is some(given) and covers(given, minute))
    }

    by_system[system] = MinuteSet.of(times)
  }

  Downtime { by_system }
}

fn times_by_system(faults: [Fault]) -> Map<Text, List<Span>> {
  claim every system: Text, minute: Int {
    (result.get(system) is some(times) and covers(times, minute))
      == any fault in faults { fault.system == system and fault.span.has(minute) }
  }

  var by_system = Map<Text, List<Span>>()
  for fault in faults { by_system.get_or_insert(fault.system, []).push(fault.span) }
  by_system
}

pub spec fn Downtime.is_down(self, system: Str, minute: Int) -> Bool {
  @by_system.get(system) is some(down) and down.has(minute)
}

pub spec fn Downtime.can_meet(self, requirement: Requirement, minute: Int) -> Bool {
  not @is_down(requirement.system, minute)
    or any backup in requirement.backups { not @is_down(backup, minute) }
}

pub spec fn Downtime.can_carry(self, route: Route, minute: Int) -> Bool {
  every requirement in route.requires { @can_meet(requirement, minute) }
}

pub spec fn Downtime.is_normal(self, route: Route, minute: Int) -> Bool {
  every requirement in route.requires { not @is_down(requirement.system, minute) }
}

// When a payment type wasn't working as it should.
pub data Outages { unavailable: MinuteSet, degraded: MinuteSet }

pub type Status = degraded | unavailable
pub data Period { span: Span, status: Status }

// Whether these periods give that minute that status.
pub spec fn reports(periods: [Period], status: Status, minute: Int) -> Bool {
  any period in periods {
    period.status == status and period.span.start <= minute < period.span.end
  }
}

pub spec fn are_in_order(periods: [Period]) -> Bool {
  every later in 0..periods.size {
    every earlier in 0..later { periods[earlier].span.start <= periods[later].span.start }
  }
}

pub fn minutes_with(periods: [Period], status: Status) -> MinuteSet {
  claim every minute: Int { result.has(minute) == reports(periods, status, minute) }

  MinuteSet.of(periods.filter(period => period.status == status).map(period => period.span))
}

// Lists the outages in order.
pub fn Outages.periods(self) -> List<Period> {
  claim are_in_order(result)
  claim every period in result {
    match period.status {
      :unavailable => @unavailable.spans.has(period.span)
      :degraded => @degraded.spans.has(period.span)
    }
  }

  // No minute is left out.
  claim every minute: Int {
    reports(result, :unavailable, minute) == @unavailable.has(minute)
  }

  claim every minute: Int { reports(result, :degraded, minute) == @degraded.has(minute) }

  unavailable = @unavailable.spans.map(span => Period { span, status: :unavailable })
  degraded = @degraded.spans.map(span => Period { span, status: :degraded })
  (unavailable + degraded).sorted_by(period => period.span.start)
}

pub fn derive(eras: [Era], downtime: Downtime) -> Outages {
  // It's unavailable just when none of the routes of that time could carry it.
  claim every minute: Int {
    result.unavailable.has(minute) == any era in eras {
      era.span.has(minute) and every route in era.routes { not downtime.can_carry(route, minute) }
    }
  }

  // Otherwise it's degraded just when a system that a route normally uses was down.
  claim every minute: Int {
    result.degraded.has(minute)
      == (not result.unavailable.has(minute) and any era in eras {
        era.span.has(minute) and any route in era.routes { not downtime.is_normal(route, minute) }
      })
  }

  unavailable = spans.in_any(eras.map(era => downtime.all_routes_down(era)))
  disturbed = spans.in_any(eras.map(era => downtime.any_route_disturbed(era)))
  Outages { degraded: disturbed.without(unavailable), unavailable }
}

fn Downtime.all_routes_down(self, era: Era) -> MinuteSet {
  claim every minute: Int {
    result.has(minute)
      == (era.span.has(minute) and every route in era.routes { not @can_carry(route, minute) })
  }

  spans.in_all(era.routes.map(route => @route_down(route, era.span)))
}

fn Downtime.route_down(self, route: Route, window: Span) -> MinuteSet {
  claim every minute: Int {
    result.has(minute) == (window.has(minute) and not @can_carry(route, minute))
  }

  spans.in_any(route.requires.map(requirement => @unmet(requirement, window)))
}

fn Downtime.unmet(self, requirement: Requirement, window: Span) -> MinuteSet {
  claim every minute: Int {
    result.has(minute) == (window.has(minute) and not @can_meet(requirement, minute))
  }

  down = @system_down(requirement.system, window)
  if requirement.backups.is_empty() { return down }
  no_backup = spans.in_all(requirement.backups.map(backup => @system_down(backup, window)))
  down.intersection(no_backup)
}

fn Downtime.any_route_disturbed(self, era: Era) -> MinuteSet {
  claim every minute: Int {
    result.has(minute)
      == (era.span.has(minute) and any route in era.routes { not @is_normal(route, minute) })
  }

  spans.in_any(usual_systems(era.routes).map(system => @system_down(system, era.span)))
}

// The systems that these routes normally use. One that several of them share is listed once.
fn usual_systems(routes: [Route]) -> List<Slug> {
  claim every system in result {
    any route in routes {
      any requirement in route.requires { requirement.system == system }
    }
  }

  claim every route in routes {
    every requirement in route.requires { result.has(requirement.system) }
  }

  Set.of(routes.flat_map(route => route.requires).map(requirement => requirement.system)).keys()
}

fn Downtime.system_down(self, system: Str, window: Span) -> MinuteSet {
  claim every minute: Int {
    result.has(minute) == (window.has(minute) and @is_down(system, minute))
  }

  down = @by_system.get(system) else return MinuteSet.of([])
  down.within(window)
}
