import ./minutes { no_end }
import ./samples { SmallSpan, between, horizon }

fn fault(system: Str, start: Int, end: Int) -> Fault { Fault { system, span: between(start, end) } }

// Both routes need the ledger, which has a standby from minute 20 on.
fn card_eras() -> List<Era> {
  [
    Era { span: between(5, 20), routes: card_routes([]) },
    Era { span: between(20, no_end), routes: card_routes(["standby"]) },
  ]
}

fn card_routes(backups: Backups) -> Routes {
  ledger = Requirement { system: "ledger", backups }
  [
    Route { requires: [Requirement { system: "north" }, ledger] },
    Route { requires: [Requirement { system: "south" }, ledger] },
  ]
}

fn card_outages(faults: [Fault]) -> Outages { derive(card_eras(), Downtime.of(faults)) }

test "it's unavailable only while both routes are down" {
  outages = card_outages([fault("north", 20, 30), fault("south", 25, 35)])
  expect outages.unavailable.spans == [between(25, 30)]
  expect outages.degraded.spans == [between(20, 25), between(30, 35)]
}

test "a route that fails as the other recovers leaves a way through" {
  outages = card_outages([fault("north", 20, 30), fault("south", 30, 35)])
  expect outages.unavailable.spans.is_empty() and outages.degraded.spans == [between(20, 35)]
}

test "a backup helps only from the time it was added, and only while it's up" {
  outages = card_outages([fault("ledger", 0, no_end), fault("standby", 30, no_end)])
  expect outages.unavailable.spans == [between(5, 20), between(30, no_end)]
  expect outages.degraded.spans == [between(20, 30)]
}

test "an idle backup or an unrelated system isn't missed" {
  outages = card_outages([fault("standby", 20, 30), fault("payroll", 20, 30)])
  expect outages.unavailable.spans.is_empty() and outages.degraded.spans.is_empty()
}

type CardSystem = north | south | ledger | standby

test "any faults give what the map says, minute by minute" (drawn: List<(CardSystem, SmallSpan)>) {
  outages = card_outages(drawn.map(((system, sample)) => Fault {
    system: system.name,
    span: sample.span(),
  }))

  for minute in 5..horizon {
    down = drawn.filter(((_, sample)) => sample.span().has(minute)).map(((system, _)) => system)
    has_ledger = not down.has(:ledger) or (minute >= 20 and not down.has(:standby))
    can_pay = has_ledger and not (down.has(:north) and down.has(:south))
    is_hurt = down.any(system => system is not :standby)
    expect outages.unavailable.spans.any(span => span.has(minute)) == not can_pay
    expect outages.degraded.spans.any(span => span.has(minute)) == (can_pay and is_hurt)
  }
}
