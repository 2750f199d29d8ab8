// The record of how each release changed the monthly figures.
import time { YearMonth }
import server/store
import ./clocks { has_begun }
import ./figures { Counter, Figure, Published, Tally }
import ./minutes { Minute, minute_of }
import ./months
import ./outages { Status }
import ./spans { Span }
import ./state { AmendmentKey, FigureAmendment, State }

type Amendments = store.Table<AmendmentKey, FigureAmendment>

// A month, and the minute that its last amendment counted up to.
data MonthPart { month: YearMonth, until: Minute }

// A month has a new amendment if its figure differs between the two states, up to the clock or as
// far as its last amendment counted. The new one counts to the later of those, on both sides.
pub spec fn are_complete(before: State, after: State, clock: Moment) -> Bool {
  opaque

  claim if identical(before.notices, after.notices) { result }

  every id: Text, month: YearMonth {
    if before.payment_types.row(id) is some(payment_type) {
      from = payment_type.tracked_from
      if counted_to(before.figure_amendments, id, month, from) returns counted {
        is_accounted_for(before, after, id, MonthPart { month, until: counted }, from, clock)
      }
    }
  }
}

spec fn is_accounted_for(
  before: State,
  after: State,
  id: Str,
  counted: MonthPart,
  from: Int,
  clock: Moment,
) -> Bool {
  (month, now) = (counted.month, minute_of(clock))

  // No amendment counts past the minutes that have begun, but a proof can't know that of the
  // stored ones.
  is_unchanged = every until: Int {
    if (until == now or until == counted.until) and has_begun(before, clock, until) {
      before.tally(id, month, from, until) == after.tally(id, month, from, until)
    }
  }

  is_unchanged
    or is_added(
      before.figure_amendments,
      after.figure_amendments,
      id,
      month,
      before.tally(id, month, from, max(now, counted.until)),
      after.tally(id, month, from, max(now, counted.until)),
    )
}

spec fn is_added(
  earlier: Amendments,
  later: Amendments,
  payment_type: Str,
  month: YearMonth,
  before: Tally,
  after: Tally,
) -> Bool {
  any key: AmendmentKey {
    key.0 == payment_type
      and key.1 == month_key(month)
      and earlier.row(key) is none
      and later.row(key) is some(amendment)
      and amendment.before.tally() == before
      and amendment.after.tally() == after
  }
}

// The minute that a month's last amendment counted up to, or 0 if it has none.
fn counted_to(amendments: Amendments, id: Str, month: YearMonth, tracked_from: Minute) -> Minute {
  number = amendments.count_under((id, month_key(month)))
  last = amendments.get((id, month_key(month), number)) else return 0
  max(months.span_of(month).start, tracked_from) + last.after.tracked_minutes
}

// How a month is written in an AmendmentKey, as in "2027-01".
pub fn month_key(month: YearMonth) -> Text { "{month}" }

// A figure has only minutes that are over, so a change to the warnings of later ones can't move it.
pub proof fn figures_stay(before: State, after: State, end: Int) {
  require every id: Text, status: Status, minute: Int {
    after.tells(:incident, id, status, minute) == before.tells(:incident, id, status, minute)
  }

  require every id: Text, minute: Int {
    minute >= end or after.warns(id, minute) == before.warns(id, minute)
  }

  claim every id: Text, month: YearMonth, from: Minute, until: Int {
    until > end or after.tally(id, month, from, until) == before.tally(id, month, from, until)
  }
}

// Records each monthly figure that has just been changed by this notice, which speaks only of the
// time in `extent`.
pub fn record(
  edit state: State,
  before: ProofOnly<State>,
  published_before: Published,
  notice_id: Str,
  extent: Span,
  clock: Moment,
  last_begun: Minute,
) {
  proved require not has_begun(before, clock, last_begun + 1)
  proved require state.notices.row(notice_id) is some(saved)
    and every id: Text, status: Status, minute: Int {
      (id == saved.payment_type and extent.has(minute))
        or state.tells(:incident, id, status, minute) == before.tells(:incident, id, status, minute)
    }

  proved require every id: Text, minute: Int { state.warns(id, minute) == before.warns(id, minute) }
  proved require identical(state.figure_amendments, before.figure_amendments)
  proved require identical(state.payment_types, before.payment_types)
  proved require state.notices.row(notice_id) is some(saved)
    and before.adds_up_as(saved.payment_type, published_before)
  claim are_complete(before, state, clock)

  notice = state.notices.get(notice_id) else panic("it has just been saved")
  (id, now) = (notice.payment_type, minutes.containing(clock))
  tracked_from = (state.payment_types.get(id) else panic("it has a draft")).tracked_from
  change = Change {
    before: Counter.of(published_before),
    after: Counter.of(state.published(id)),
    tracked_from,
  }

  touched = months.covering(extent.start, min(extent.end, last_begun)).map(month => MonthPart {
    month,
    until: counted_to(state.figure_amendments, id, month, tracked_from),
  })

  for at, counted in touched {
    invariant every key: AmendmentKey {
      if state.figure_amendments.row(key) is none { before.figure_amendments.row(key) is none }
    }

    invariant every done in touched[..at] {
      change.is_recorded(before.figure_amendments, state.figure_amendments, id, done, now)
    }

    (was, became) = change.amendment_of(counted, now) else continue
    month = month_key(counted.month)
    number = state.figure_amendments.count_under((id, month)) + 1
    state.figure_amendments.insert((id, month, number), FigureAmendment {
      amended_at: notice.released_at,
      notice: notice_id,
      version: notice.version,
      before: was,
      after: became,
    })
  }

  prove every counted in touched {
    is_accounted_for(before, state, id, counted, tracked_from, clock)
  }

  // No other figure has moved, since it has none of the minutes that changed.
  prove every other: Text, month: YearMonth, from: Minute, until: Int {
    if until <= last_begun and (other != id or not touched.any(counted => counted.month == month)) {
      before.tally(other, month, from, until) == state.tally(other, month, from, until)
    }
  }
}

// What a payment type's figures count, on each side of a release.
data Change { before: Counter, after: Counter, tracked_from: Minute }

// A month's figure before and after the change, if it needs an amendment. The public may have seen
// that figure counted to two times: to the clock, and as far as its last amendment went. It needs
// one if either has moved, and that counts to the later time, so that it never has fewer minutes
// than the last.
fn Change.amendment_of(self, counted: MonthPart, now: Minute) -> (Figure, Figure)? {
  (was, became) = @figures(counted.month, max(now, counted.until))
  if was != became or @moves(counted.month, min(now, counted.until)) { (was, became) } else { none }
}

fn Change.moves(self, month: YearMonth, until: Minute) -> Bool {
  (was, became) = @figures(month, until)
  was != became
}

fn Change.figures(self, month: YearMonth, until: Minute) -> (Figure, Figure) {
  (@before.figure(month, @tracked_from, until), @after.figure(month, @tracked_from, until))
}

// Whether the month's figure hasn't moved at either time, or `later` has a new amendment for it.
spec fn Change.is_recorded(
  self,
  earlier: Amendments,
  later: Amendments,
  id: Str,
  counted: MonthPart,
  now: Int,
) -> Bool {
  (month, from, until) = (counted.month, @tracked_from, max(now, counted.until))
  (@before.tally(month, from, now) == @after.tally(month, from, now)
      and @before.tally(month, from, counted.until) == @after.tally(month, from, counted.until))
    or is_added(
      earlier,
      later,
      id,
      month,
      @before.tally(month, from, until),
      @after.tally(month, from, until),
    )
}
