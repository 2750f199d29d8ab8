// Plays any series of corrections, releases and rewordings, and compares the public record with a
// model that goes minute by minute.
import time { YearMonth }
import server/saved_state
import ./api/notices { Timing, Wanted }
import ./figures { Figure }
import ./minutes { no_end }
import ./outages { Era, Fault, Requirement, Route, Status }
import ./rewording
import ./samples { SmallSpan, between, horizon }
import ./state { PaymentType, RouteMap }
import ./spans { Span }

type Gateway = north | south
type FaultNumber = Int where 0 <= it < 6

type Step =
  | enter(FaultNumber, Gateway, SmallSpan)
  | remove(FaultNumber)
  | release_one(u8)
  | release_all
  | reword_one(u8)

// Cards can go through either gateway.
fn new_state() -> State {
  routes = Gateway.all.map(gateway => Route { requires: [Requirement { system: gateway.name }] })
  var state = State {}
  state.payment_types.put("cards", PaymentType { name: "Cards", tracked_from: 0 })
  state.maps.put("cards", RouteMap { eras: [Era { span: between(0, no_end), routes }] })
  state
}

// Returns false if there was no draft to release.
fn release_one(edit state: State, edit tx: Tx, choice: Int) -> Bool {
  waiting = pending(state, ["cards"], now: horizon, limit: horizon)
  if waiting.is_empty() { return false }
  chosen = find(state, waiting[choice % waiting.size].id(), now: horizon)
  _ = release(edit state, edit tx, chosen, "Sorry.")

  // A release settles its own draft, and leaves the others as they were.
  expect pending(state, ["cards"], now: horizon, limit: horizon)
    == waiting.filter(other => other != chosen)
  true
}

// Rewords any notice or announcement, whether or not it still stands.
fn reword_one(edit state: State, now: Moment, choice: Int) {
  rows = state.notices.all().to_list()
  if rows.is_empty() { return }
  (id, notice) = rows[choice % rows.size]
  before = copy state
  rewording.reword(edit state, notice.topic, id, notice.version, "Update {notice.version}.", now)

  minute = minutes.containing(now)
  expect state.notices.get(id)?.version == notice.version + 1
  expect state.figure_amendments.size() == before.figure_amendments.size()
  expect pending(state, ["cards"], minute, limit: horizon)
    == pending(before, ["cards"], minute, limit: horizon)
}

fn statuses_by(entries: [Fault], minute: Int) -> List<Status> {
  faults = entries.filter(fault => fault.span.has(minute))
  match Gateway.all.count(gateway => faults.any(fault => fault.system == gateway.name)) {
    0 => []
    1 => [:degraded]
    else => [:unavailable]
  }
}

fn told_statuses(state: State, minute: Int) -> List<Status> {
  periods = state.notices.all().values().flat_map(notice => notice.periods)
  periods.filter(period => period.span.has(minute)).map(period => period.status)
}

fn expect_consistent_record(state: State) {
  var unavailable = 0, degraded = 0
  for minute in 0..horizon {
    told = told_statuses(state, minute)
    expect told.size <= 1
    unavailable += Int(told.has(:unavailable))
    degraded += Int(told.has(:degraded))
  }

  // The amendments lead from a clean month to what the notices now say, with no step missing.
  var shown = (0, 0)
  for amendment in state.figure_amendments.all().values() {
    expect (amendment.before.unavailable_minutes, amendment.before.degraded_minutes) == shown
    shown = (amendment.after.unavailable_minutes, amendment.after.degraded_minutes)
  }

  month = YearMonth { year: 1970, month: 1 }
  figure = figures.for_month(state.published("cards"), month, 0, horizon)
  expect shown == (unavailable, degraded)
  expect shown == (figure.unavailable_minutes, figure.degraded_minutes)
}

test "the public record is always consistent, and is true once every draft is released" (
  steps: List<Step>,
) {
  var state = new_state(), tx = saved_state.fake_tx("olga", minutes.start_of(horizon))
  for step in steps + [Step.release_all] {
    match step {
      :enter(number, gateway, sample) =>
        state.faults.put("{number}", Fault { system: gateway.name, span: sample.span() })
      :remove(number) => state.faults.remove("{number}")
      :release_one(choice) => _ = release_one(edit state, edit tx, choice)
      :release_all => while release_one(edit state, edit tx, 0) {}
      :reword_one(choice) => reword_one(edit state, tx.now, choice)
    }

    expect_consistent_record(state)
  }

  for minute in 0..horizon {
    expect told_statuses(state, minute) == statuses_by(state.faults.all().values(), minute)
  }
}

// A step in the life of some planned work. Its minutes are counted from two days after 1970 began,
// so that the clock can be about 48 hours before them, or among them.
type PlanStep =
  | plan(FaultNumber, Gateway, SmallSpan)
  | plan_for_both(FaultNumber, SmallSpan)
  | cancel(FaultNumber)
  | announce_one(u8)
  | announce_all
  | reword_one(u8)
  | wait(HalfMinutes)
  | skip_to_the_day

type HalfMinutes = Int where 1 <= it <= 12
const the_day = 48 * 60

fn plan(edit state: State, id: Str, gateway: Gateway, sample: SmallSpan) {
  span = between(the_day + sample.start, the_day + sample.start + sample.length + 1)
  state.maintenance.put(id, Fault { system: gateway.name, span })
}

// What has been announced of one minute, and since when without a break.
data Announced { statuses: List<Status> = [], since: Moment = Moment.epoch() }

// Releases a draft, and returns false if there was none. `model` has each minute from `the_day`.
fn announce_one(edit state: State, edit model: List<Announced>, edit tx: Tx, choice: Int) -> Bool {
  now = minutes.containing(tx.now)
  waiting = pending(state, ["cards"], now, limit: horizon)
  if waiting.is_empty() { return false }
  chosen = find(state, waiting[choice % waiting.size].id(), now)
  _ = release(edit state, edit tx, chosen, none)
  expect pending(state, ["cards"], now, limit: horizon) == waiting.filter(other => other != chosen)

  warned = warnings.warned_minutes(state.warnings_of("cards")).spans
  for at in 0..horizon {
    (minute, begins) = (the_day + at, minutes.start_of(the_day + at))
    told = told_statuses(state, minute)
    if told != model[at].statuses {
      expect begins > tx.now and told == statuses_by(state.maintenance.all().values(), minute)
      model[at] = Announced { statuses: told, since: tx.now }
    }

    expect warned.any(span => span.has(minute))
      == (told == [:unavailable] and begins - model[at].since >= 48h)
  }

  true
}

test "only minutes to come are announced, and a warning takes 48 hours without a break" (
  steps: List<PlanStep>,
) {
  var state = new_state(), model = List.filled(horizon, Announced {})
  var tx = saved_state.fake_tx("olga", Moment.epoch())
  for step in steps + [PlanStep.announce_all] {
    match step {
      :plan(number, gateway, sample) => plan(edit state, "{number}", gateway, sample)
      :plan_for_both(number, sample) => {
        plan(edit state, "{number}", :north, sample)
        plan(edit state, "{(number + 1) % 6}", :south, sample)
      }
      :cancel(number) => state.maintenance.remove("{number}")
      :announce_one(choice) => _ = announce_one(edit state, edit model, edit tx, choice)
      :announce_all => while announce_one(edit state, edit model, edit tx, 0) {}
      :reword_one(choice) => reword_one(edit state, tx.now, choice)
      :wait(halves) => tx = saved_state.fake_tx("olga", tx.now + 30s * halves)
      :skip_to_the_day => if tx.now < minutes.start_of(the_day) {
        tx = saved_state.fake_tx("olga", minutes.start_of(the_day))
      }
    }
  }

  expect state.figure_amendments.size() == 0
  for minute in max(the_day, minutes.containing(tx.now) + 1)..the_day + horizon {
    expect told_statuses(state, minute) == statuses_by(state.maintenance.all().values(), minute)
  }
}

test "exactly 48 hours is still enough after rewordings in the same instant" {
  var state = new_state(), model = List.filled(horizon, Announced {})
  var tx = saved_state.fake_tx("olga", minutes.start_of(1))
  plan(edit state, "0", :north, SmallSpan { start: 1, length: 0 })
  expect announce_one(edit state, edit model, edit tx, 0)
  for _ in 0..2 { reword_one(edit state, tx.now, 0) }

  plan(edit state, "1", :south, SmallSpan { start: 1, length: 0 })
  expect announce_one(edit state, edit model, edit tx, 0)
  expect warnings.warned_minutes(state.warnings_of("cards")).size() == 1
}

// A step under a clock that may stand still, or be set to any time. Its minutes are counted from
// shortly before January 1970 ended, so that the clock can go back into another month.
type ClockStep =
  | enter(Topic, FaultNumber, Gateway, SmallSpan)
  | remove(Topic, FaultNumber)
  | release_one(u8)
  | release_all
  | reword_one(u8)
  | set_clock(ClockMinute)

type ClockMinute = Int where 0 <= it <= horizon
const late_january = 31 * 24 * 60 - horizon / 2

// A fake's ids depend only on its time, so each step is given a millisecond of its own.
fn tx_at(minute: ClockMinute, step_number: Int) -> Tx {
  saved_state.fake_tx("olga", minutes.start_of(late_january + minute) + 1ms * step_number)
}

fn set_entry(edit state: State, topic: Topic, number: Int, entry: Fault?) {
  edit entries = if topic is :incident { state.faults } else { state.maintenance }
  if entry is some(fault) { entries.put("{number}", fault) } else { entries.remove("{number}") }
}

// The drafts that aren't held back for giving a time that hasn't come.
fn releasable(state: State, clock: Moment) -> List<Pending> {
  pending(state, ["cards"], state.last_begun(clock), limit: horizon).filter(entry => {
    entry.is_planned()
      or entry.draft.periods.all(period => period.span.is_known_at(minutes.containing(clock)))
  })
}

// Gives `check` the states before and after each release or rewording, and the clock's time.
fn play(steps: [ClockStep], check: fn(State, State, Moment)) {
  var state = new_state(), tx = tx_at(horizon, 0)
  for at, step in steps {
    match step {
      :enter(topic, number, gateway, sample) => {
        Span { start, end } = sample.span()
        span = between(late_january + start, min(late_january + end, no_end))
        if topic is :incident or end < no_end {
          set_entry(edit state, topic, number, Fault { system: gateway.name, span })
        }
      }
      :remove(topic, number) => set_entry(edit state, topic, number, none)
      :release_one(choice) => {
        waiting = releasable(state, tx.now)
        if waiting.is_empty() { continue }
        before = copy state
        _ = release(edit state, edit tx, waiting[choice % waiting.size], none)
        check(before, state, tx.now)
      }
      :release_all => while releasable(state, tx.now).first() is some(chosen) {
        before = copy state
        _ = release(edit state, edit tx, chosen, none)
        check(before, state, tx.now)
      }
      :reword_one(choice) => {
        before = copy state
        reword_one(edit state, tx.now, choice)
        check(before, state, tx.now)
      }
      :set_clock(minute) => tx = tx_at(minute, at + 1)
    }
  }
}

fn listed_ids(state: State, topic: Topic, payment_type: Str?) -> List<Text> {
  wanted = Wanted { payment_type, limit: 200 }
  views = match topic {
    :incident => notices.notice_page(state, wanted).notices
    :maintenance => notices.announcement_page(state, wanted, Timing {}, now: 0).announcements
  }

  views.map(view => view.id)
}

test "whatever the clock says, what was just saved comes first, and the rest keep their order" (
  steps: List<ClockStep>,
) {
  play(steps, (before, after, _) => {
    for topic in Topic.all {
      listed = listed_ids(after, topic, none)
      saved = listed.filter(id => after.notices.get(id) != before.notices.get(id))
      expect listed == saved + listed_ids(before, topic, none).filter(id => not saved.has(id))
      expect listed == listed_ids(after, topic, "cards")

      // Those that were merged into it come after it.
      for at, id in saved {
        expect at == 0 or after.notices.get(id)?.merged_into == saved[0]
      }
    }
  })
}

// A month's tracked, unavailable and degraded minutes before `until`, counted one at a time.
fn counts_before(state: State, month: Span, until: Int) -> (Int, Int, Int) {
  end = min(month.end, until)
  told = state.notices_of(:incident, "cards").flat_map(((_, notice)) => notice.periods)
  var unavailable = 0, degraded = 0
  for minute in max(month.start, late_january)..end {
    unavailable += told.count(period => period.span.has(minute) and period.status is :unavailable)
    degraded += told.count(period => period.span.has(minute) and period.status is :degraded)
  }

  (max(end - month.start, 0), unavailable, degraded)
}

fn counts_in(figure: Figure) -> (Int, Int, Int) {
  (figure.tracked_minutes, figure.unavailable_minutes, figure.degraded_minutes)
}

test "whatever the clock says, a figure that was shown or amended never changes in silence" (
  steps: List<ClockStep>,
) {
  play(steps, (before, after, clock) => {
    for (name, month) in [("1970-01", between(0, 44_640)), ("1970-02", between(44_640, 84_960))] {
      earlier = before.figure_amendments.all().under(("cards", name)).values()
      added = after.figure_amendments.all().under(("cards", name)).values()[earlier.size..]
      now = minutes.containing(clock)
      counted = month.start + (earlier.last()?.after.tracked_minutes else 0)
      has_changed = [now, counted].any(until => {
        counts_before(before, month, until) != counts_before(after, month, until)
      })

      expect added.size == Int(has_changed)
      for amendment in added {
        expect counts_in(amendment.before) == counts_before(before, month, max(now, counted))
        expect counts_in(amendment.after) == counts_before(after, month, max(now, counted))
      }
    }
  })
}

test "a notice is released and reworded under a stored name that a new one couldn't have" {
  name = each("a\u{0}b", "\u{3164}")
  var state = new_state(), tx = saved_state.fake_tx("olga", minutes.start_of(horizon))
  state.payment_types.put("cards", PaymentType { name, tracked_from: 0 })
  state.faults.put("0", Fault { system: "north", span: between(0, 5) })
  id = release(edit state, edit tx, pending(state, ["cards"], horizon, limit: 1)[0], none)
  reword_one(edit state, tx.now, 0)
  expect state.notices.get(id)?.name == name
}
