// Plays any series of corrections, releases, rewordings and moves of the clock. Each test plays
// them in its own setting, and compares the public record with a plain model: of the notices and
// their figures, of the announcements and their warnings, or of what a clock that's set back
// mustn't upset.
import time { YearMonth }
import server/saved_state
import ./api/notices { Timing, Wanted }
import ./figures { Figure }
import ./minutes { no_end }
import ./outages { Era, Fault, Requirement, Route, Status }
import ./rewording
import ./samples { SmallSpan, between, horizon }
import ./state { PaymentType, RouteMap }
import ./spans { Span }

type Gateway = north | south
type EntryNumber = Int where 0 <= it < 6
type HalfMinutes = Int where 1 <= it <= 12
type ClockMinute = Int where 0 <= it <= horizon

// An entry is a fault or a piece of planned work, as its topic says.
type Step =
  | enter(Topic, EntryNumber, Gateway, SmallSpan)
  | enter_for_both(Topic, EntryNumber, SmallSpan)
  | remove(Topic, EntryNumber)
  | release_one(u8)
  | release_all
  | reword_one(u8)
  | wait(HalfMinutes)
  | jump(ClockMinute)

// A clock that only goes forward jumps no further than to its setting's `origin`.
type Movement = still | forward | any_way

data Setting {
  only: Topic?,  // If there is one, it takes the place of each step's topic.
  origin: Int,   // The steps count their minutes from this one.
  clock_starts: Minute,
  movement: Movement,
  message: Text? = none,  // what the officer sends with each release
}

const past_faults = Setting {
  only: :incident,
  origin: 0,
  clock_starts: horizon,
  movement: :still,
  message: "Sorry.",
}

// The work is two days after 1970 began, so the clock can be about 48 hours before it, or within
// it.
const the_day = 48 * 60

const coming_work = Setting {
  only: :maintenance,
  origin: the_day,
  clock_starts: 0,
  movement: :forward,
}

// It's shortly before January 1970 ended, so the clock can go back into another month.
const late_january = 31 * 24 * 60 - horizon / 2

const any_clock = Setting {
  only: none,
  origin: late_january,
  clock_starts: late_january + horizon,
  movement: :any_way,
}

// Cards can go through either gateway.
fn new_state() -> State {
  routes = Gateway.all.map(gateway => Route { requires: [Requirement { system: gateway.name }] })
  var state = State {}
  state.payment_types.put("cards", PaymentType { name: "Cards", tracked_from: 0 })
  state.maps.put("cards", RouteMap { eras: [Era { span: between(0, no_end), routes }] })
  state
}

// Gives `check` the states before and after each change, and the clock's time. Returns the last
// state and time, once every draft that can be released has been.
fn Setting.play(self, steps: [Step], check: fn(State, State, Moment)) -> (State, Moment) {
  var state = new_state(), tx = tx_at(minutes.start_of(@clock_starts))
  for at, step in steps + [Step.release_all] {
    var before = copy state
    match step {
      :enter(topic, number, gateway, sample) => @enter(edit state, topic, number, gateway, sample)
      :enter_for_both(topic, number, sample) => {
        @enter(edit state, topic, number, :north, sample)
        @enter(edit state, topic, (number + 1) % 6, :south, sample)
      }
      :remove(topic, number) => set_entry(edit state, @only else topic, number, none)
      :release_one(choice) => _ = @release_one(edit state, edit tx, choice)
      :release_all => while @release_one(edit state, edit tx, 0) {
        check(before, state, tx.now)
        before = copy state
      }
      :reword_one(choice) => reword_one(edit state, tx.now, choice)
      :wait(halves) => if @movement is not :still { tx = tx_at(tx.now + 30s * halves) }
      :jump(minute) => match @movement {
        :still => {}
        :forward => if tx.now < minutes.start_of(@origin) { tx = tx_at(minutes.start_of(@origin)) }
        // A fake's ids depend only on its time, so each jump is given a millisecond of its own.
        :any_way => tx = tx_at(minutes.start_of(@origin + minute) + 1ms * (at + 1))
      }
    }

    check(before, state, tx.now)
  }

  (state, tx.now)
}

fn tx_at(clock: Moment) -> Tx { saved_state.fake_tx("olga", clock) }

fn Setting.enter(
  self,
  edit state: State,
  drawn: Topic,
  number: Int,
  gateway: Gateway,
  sample: SmallSpan,
) {
  (topic, start) = (@only else drawn, @origin + sample.start)
  end = match topic {
    :incident => min(@origin + sample.span().end, no_end)
    :maintenance => start + sample.length + 1  // Planned work always has an end.
  }

  set_entry(edit state, topic, number, Fault { system: gateway.name, span: between(start, end) })
}

fn set_entry(edit state: State, topic: Topic, number: Int, entry: Fault?) {
  edit entries = if topic is :incident { state.faults } else { state.maintenance }
  if entry is some(fault) { entries.put("{number}", fault) } else { entries.remove("{number}") }
}

fn waiting_at(state: State, clock: Moment) -> List<Pending> {
  pending.page(state, ["cards"], clocks.last_begun(state, clock), limit: 2 * horizon)
}

// Returns false if there was no draft, other than those that give a time that hasn't come.
fn Setting.release_one(self, edit state: State, edit tx: Tx, choice: Int) -> Bool {
  (waiting, now) = (waiting_at(state, tx.now), minutes.containing(tx.now))
  ready = waiting.filter(entry => {
    entry.is_planned() or entry.draft.periods.all(period => period.span.is_known_at(now))
  })

  if ready.is_empty() { return false }
  chosen = pending.find(state, ready[choice % ready.size].id(), clocks.last_begun(state, tx.now))
  _ = release(edit state, edit tx, chosen, @message)

  // A release settles its own draft, and leaves the others as they were.
  expect waiting_at(state, tx.now) == waiting.filter(other => other != chosen)
  true
}

// Rewords any notice or announcement, whether or not it still stands.
fn reword_one(edit state: State, clock: Moment, choice: Int) {
  rows = state.notices.all().to_list()
  if rows.is_empty() { return }
  (id, notice) = rows[choice % rows.size]
  before = copy state
  rewording.reword(edit state, notice.topic, id, notice.version, "Update {notice.version}.", clock)

  expect state.notices.get(id)?.version == notice.version + 1
  expect state.figure_amendments.size() == before.figure_amendments.size()
  expect waiting_at(state, clock) == waiting_at(before, clock)
}

fn statuses_by(entries: [Fault], minute: Int) -> List<Status> {
  faults = entries.filter(fault => fault.span.has(minute))
  match Gateway.all.count(gateway => faults.any(fault => fault.system == gateway.name)) {
    0 => []
    1 => [:degraded]
    else => [:unavailable]
  }
}

fn told_statuses(state: State, minute: Int) -> List<Status> {
  periods = state.notices.all().values().flat_map(notice => notice.periods)
  periods.filter(period => period.span.has(minute)).map(period => period.status)
}

fn expect_consistent_record(state: State) {
  var unavailable = 0, degraded = 0
  for minute in 0..horizon {
    told = told_statuses(state, minute)
    expect told.size <= 1
    unavailable += Int(told.has(:unavailable))
    degraded += Int(told.has(:degraded))
  }

  // The amendments lead from a clean month to what the notices now say, with no step missing.
  var shown = (0, 0)
  for amendment in state.figure_amendments.all().values() {
    expect (amendment.before.unavailable_minutes, amendment.before.degraded_minutes) == shown
    shown = (amendment.after.unavailable_minutes, amendment.after.degraded_minutes)
  }

  month = YearMonth { year: 1970, month: 1 }
  figure = figures.for_month(state.published("cards"), month, 0, horizon)
  expect shown == (unavailable, degraded)
  expect shown == (figure.unavailable_minutes, figure.degraded_minutes)
}

test "the public record is always consistent, and is true once every draft is released" (
  steps: List<Step>,
) {
  (state, _) = past_faults.play(steps, (_, after, _) => expect_consistent_record(after))
  for minute in 0..horizon {
    expect told_statuses(state, minute) == statuses_by(state.faults.all().values(), minute)
  }
}

// What has been announced of one minute, and since when without a break.
data Announced { statuses: List<Status> = [], since: Moment = Moment.epoch() }

// Brings `model`, which has each minute from `the_day`, up to date with what's announced.
fn expect_fair_warnings(state: State, edit model: List<Announced>, clock: Moment) {
  warned = warnings.warned_minutes(state.warnings_of("cards")).spans
  for at in 0..horizon {
    (minute, begins) = (the_day + at, minutes.start_of(the_day + at))
    told = told_statuses(state, minute)
    if told != model[at].statuses {
      expect begins > clock and told == statuses_by(state.maintenance.all().values(), minute)
      model[at] = Announced { statuses: told, since: clock }
    }

    expect warned.any(span => span.has(minute))
      == (told == [:unavailable] and begins - model[at].since >= 48h)
  }
}

// Returns the last state.
fn play_announcements(steps: [Step]) -> State {
  var model = List.filled(horizon, Announced {})
  (state, ended_at) =
    coming_work.play(steps, (_, after, clock) => expect_fair_warnings(after, edit model, clock))

  expect state.figure_amendments.size() == 0
  for minute in max(the_day, minutes.containing(ended_at) + 1)..the_day + horizon {
    expect told_statuses(state, minute) == statuses_by(state.maintenance.all().values(), minute)
  }

  state
}

test "only minutes to come are announced, and a warning takes 48 hours without a break" (
  steps: List<Step>,
) {
  _ = play_announcements(steps)
}

test "exactly 48 hours is still enough after rewordings in the same instant" {
  one_minute = SmallSpan { start: 1, length: 0 }
  state = play_announcements([
    :wait(2),
    :enter(:maintenance, 0, :north, one_minute),
    :release_one(0),
    :reword_one(0),
    :reword_one(0),
    :enter(:maintenance, 1, :south, one_minute),
    :release_one(0),
  ])

  expect state.notices.all().values().map(notice => notice.version) == [4]
  expect warnings.warned_minutes(state.warnings_of("cards")).size() == 1
}

fn listed_ids(state: State, topic: Topic, payment_type: Str?) -> List<Text> {
  wanted = Wanted { payment_type, limit: 200 }
  views = match topic {
    :incident => notices.notice_page(state, wanted).notices
    :maintenance => notices.announcement_page(state, wanted, Timing {}, now: 0).announcements
  }

  views.map(view => view.id)
}

test "whatever the clock says, what was just saved comes first, and the rest keep their order" (
  steps: List<Step>,
) {
  _ = any_clock.play(steps, (before, after, _) => {
    for topic in Topic.all {
      listed = listed_ids(after, topic, none)
      saved = listed.filter(id => after.notices.get(id) != before.notices.get(id))
      expect listed == saved + listed_ids(before, topic, none).filter(id => not saved.has(id))
      expect listed == listed_ids(after, topic, "cards")

      // Those that were merged into it come after it.
      for at, id in saved {
        expect at == 0 or after.notices.get(id)?.merged_into == saved[0]
      }
    }
  })
}

// A month's tracked, unavailable and degraded minutes before `until`, counted one at a time.
fn counts_before(state: State, month: Span, until: Int) -> (Int, Int, Int) {
  end = min(month.end, until)
  told = state.notices_of(:incident, "cards").flat_map(((_, notice)) => notice.periods)
  var unavailable = 0, degraded = 0
  for minute in max(month.start, late_january)..end {
    unavailable += told.count(period => period.span.has(minute) and period.status is :unavailable)
    degraded += told.count(period => period.span.has(minute) and period.status is :degraded)
  }

  (max(end - month.start, 0), unavailable, degraded)
}

fn counts_in(figure: Figure) -> (Int, Int, Int) {
  (figure.tracked_minutes, figure.unavailable_minutes, figure.degraded_minutes)
}

test "whatever the clock says, a figure that was shown or amended never changes in silence" (
  steps: List<Step>,
) {
  _ = any_clock.play(steps, (before, after, clock) => {
    for (name, month) in [("1970-01", between(0, 44_640)), ("1970-02", between(44_640, 84_960))] {
      earlier = before.figure_amendments.all().under(("cards", name)).values()
      added = after.figure_amendments.all().under(("cards", name)).values()[earlier.size..]
      now = minutes.containing(clock)
      counted = month.start + (earlier.last()?.after.tracked_minutes else 0)
      has_changed = [now, counted].any(until => {
        counts_before(before, month, until) != counts_before(after, month, until)
      })

      expect added.size == Int(has_changed)
      for amendment in added {
        expect counts_in(amendment.before) == counts_before(before, month, max(now, counted))
        expect counts_in(amendment.after) == counts_before(after, month, max(now, counted))
      }
    }
  })
}

test "a notice is released and reworded under a stored name that a new one couldn't have" {
  name = each("a\u{0}b", "\u{3164}")
  var state = new_state(), tx = tx_at(minutes.start_of(horizon))
  state.payment_types.put("cards", PaymentType { name, tracked_from: 0 })
  state.faults.put("0", Fault { system: "north", span: between(0, 5) })
  id = release(edit state, edit tx, pending.page(state, ["cards"], horizon, limit: 1)[0], none)
  reword_one(edit state, tx.now, 0)
  expect state.notices.get(id)?.name == name
}
