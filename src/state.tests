// These tests break each rule in `State.rules` on purpose. The routes never do, so nothing else
// would notice if a rule were weakened.
import ./outages { Era, Requirement, Route }
import ./minutes { no_end }
import ./samples { between, degraded }

const amendment_key: AmendmentKey = ("cards", "2027-01", 1)

pub fn notice_saying(message: Str) -> Notice {
  Notice {
    payment_type: "cards",
    name: "Cards",
    kind: :original,
    released_at: Moment.epoch(),
    message,
    periods: [],
  }
}

fn sample_amendment() -> FigureAmendment {
  figure = Figure { tracked_minutes: 9, unavailable_minutes: 1, degraded_minutes: 0 }
  FigureAmendment {
    amended_at: Moment.epoch(),
    notice: "n",
    version: 2,
    before: figure,
    after: figure,
  }
}

// One system, two payment types, and one notice that has been amended.
fn sample_state() -> State {
  var state = State {}
  state.systems.put("atlas", System { aliases: [] })
  state.payment_types.put("cards", PaymentType { name: "Cards", tracked_from: 0 })
  state.payment_types.put("cash", PaymentType { name: "Cash", tracked_from: 0 })
  for message in ["Down", "Up"] { state.add_version("n", notice_saying(message)) }
  state.figure_amendments.put(amendment_key, sample_amendment())
  state
}

// The change is made in minute 10.
fn is_allowed(role: Role, make_edit: fn(edit State), before: State = sample_state()) -> Bool {
  var after = copy before
  var tx = saved_state.fake_tx("someone", minutes.start_of(10), role: role.number)
  make_edit(edit after)
  saved_state.run_rules(before, after, edit tx)
  tx.broken_rule is none
}

test "only an engineer changes what's private" {
  role = each(Role.all)
  fault = Fault { system: "atlas", span: between(0, 5) }
  expect is_allowed(role, state => state.faults.put("f", fault)) == (role is :engineer)
  expect is_allowed(role, state => state.maintenance.put("w", fault)) == (role is :engineer)
  expect is_allowed(role, state => state.systems.remove("atlas")) == (role is :engineer)

  route = Route { requires: [Requirement { system: "atlas" }] }
  map = RouteMap { eras: [Era { span: between(0, 5), routes: [route] }] }
  expect is_allowed(role, state => state.maps.put("cards", map)) == (role is :engineer)
}

test "there's room for 10,000 pieces of planned work" {
  (count, work) = (each(10_000, 10_001), Fault { system: "atlas", span: between(20, 25) })
  expect is_allowed(:engineer, state => {
    for i in 0..count { state.maintenance.put("{i}", work) }
  }) == (count == 10_000)
}

test "only an officer changes what's public" {
  role = each(Role.all)
  expect is_allowed(role, state => state.add_version("m", notice_saying("Slow")))
    == (role is :officer)
  expect is_allowed(role, state => state.payment_types.remove("cash")) == (role is :officer)
  expect is_allowed(role, state => state.earlier_versions.put(("n", 2), Notice {
    ..notice_saying("Up"),
    version: 2,
    position: 2,
  })) == (role is :officer)

  expect is_allowed(
    role,
    state => state.figure_amendments.put(("cards", "2027-01", 2), sample_amendment()),
  ) == (role is :officer)
}

test "a payment type's figures can't be moved or removed by editing it" {
  renamed = PaymentType { name: "Debit cards", tracked_from: each(0, 1) }
  expect is_allowed(:officer, state => state.payment_types.put("cards", renamed))
    == (renamed.tracked_from == 0)
  expect not is_allowed(:officer, state => state.payment_types.remove("cards"))
}

test "not even an officer can rewrite what was released" {
  rewritten = Notice { ..notice_saying("Fine"), version: each(2, 3) }
  expect not is_allowed(:officer, state => state.notices.put("n", rewritten))
  expect not is_allowed(:officer, state => state.notices.remove("n"))
  expect not is_allowed(:officer, state => state.earlier_versions.put(("n", 1), rewritten))
  expect not is_allowed(:officer, state => state.figure_amendments.remove(amendment_key))
}

test "an earlier version can't be made up" {
  key = each(("n", 0), ("n", 2), ("m", 1))
  made_up = Notice { ..notice_saying("Atlas failed"), version: key.1 }
  expect not is_allowed(:officer, state => state.earlier_versions.put(key, made_up))

  latest = Notice { ..notice_saying("Up"), version: 2, position: 2 }
  expect is_allowed(:officer, state => state.earlier_versions.put(key, latest)) == (key == ("n", 2))
}

test "a notice with an internal name in it can't be saved" {
  id = each("n", "m")
  text = each("ATLAS failed", "\u{202e}salta")
  notice = each(
    notice_saying(text),
    Notice { ..notice_saying("Slow"), name: text },
    Notice { ..notice_saying("Slow"), payment_type: text },
  )

  expect not is_allowed(:officer, state => state.add_version(id, notice))
}

test "a notice can't give a time that hasn't come" {
  (period, is_past) = each(
    (degraded(5, 10), true),
    (degraded(10, no_end), true),
    (degraded(5, 11), false),
    (degraded(11, no_end), false),
  )

  notice = Notice { ..notice_saying("Slow"), periods: [degraded(0, 2), period] }
  id = each("n", "m")
  expect is_allowed(:officer, state => state.add_version(id, notice)) == is_past
}

test "a rewording may repeat a time that hasn't come, but can't give a new one" {
  var before = sample_state()
  told = Notice { ..notice_saying("Slow"), periods: [degraded(5, 11)] }
  before.add_version("m", told)
  (end, times_reworded) = (each(11, 12), each(0, 1))
  notice = Notice { ..told, message: "Sorry", periods: [degraded(5, end)], times_reworded }
  expect is_allowed(:officer, state => state.add_version("m", notice), before)
    == (end == 11 and times_reworded == 1)
}

fn announcement_saying(message: Str) -> Notice {
  Notice { ..notice_saying(message), topic: :maintenance, periods: [degraded(20, 30)] }
}

test "an announcement may give a time that hasn't come, but no internal name" {
  expect is_allowed(:officer, state => state.add_version("m", announcement_saying("Slow")))
  expect not is_allowed(:officer, state => state.add_version("m", announcement_saying("ATLAS")))
}

test "a notice can't become an announcement" {
  expect not is_allowed(:officer, state => state.add_version("n", announcement_saying("Slow")))
}
