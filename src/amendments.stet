// The record of how each release changed the monthly figures.
import time { YearMonth }
import server/store
import ./figures { Published, Tally, tally_for }
import ./minutes { Minute }
import ./months
import ./outages { Status }
import ./spans { Span }
import ./state { AmendmentKey, FigureAmendment, State }

type Amendments = store.Table<AmendmentKey, FigureAmendment>

// Each figure that differs between the two states has a new amendment, from the one to the other.
pub spec fn are_complete(before: State, after: State, now: Int) -> Bool {
  opaque

  claim if identical(before.notices, after.notices) { result }

  every id: Text, month: YearMonth {
    if before.payment_types.row(id) is some(payment_type) {
      is_accounted_for(
        before.figure_amendments,
        after.figure_amendments,
        id,
        month,
        before.tally(id, month, payment_type.tracked_from, now),
        after.tally(id, month, payment_type.tracked_from, now),
      )
    }
  }
}

spec fn is_accounted_for(
  earlier: Amendments,
  later: Amendments,
  payment_type: Str,
  month: YearMonth,
  before: Tally,
  after: Tally,
) -> Bool {
  before == after or any key: AmendmentKey {
    key.0 == payment_type
      and key.1 == name_of(month)
      and earlier.row(key) is none
      and later.row(key) is some(amendment)
      and amendment.before.tally() == before
      and amendment.after.tally() == after
  }
}

fn name_of(month: YearMonth) -> Text { "{month}" }

// A figure has only minutes that are over, so a change to the warnings of later ones can't move it.
pub proof fn figures_stay(before: State, after: State, now: Int) {
  require every id: Text, status: Status, minute: Int {
    after.tells(:incident, id, status, minute) == before.tells(:incident, id, status, minute)
  }

  require every id: Text, minute: Int {
    minute >= now or after.warns(id, minute) == before.warns(id, minute)
  }

  claim every id: Text, month: YearMonth, from: Minute {
    after.tally(id, month, from, now) == before.tally(id, month, from, now)
  }

  claim are_complete(before, after, now)
}

// Records each monthly figure that has just been changed by this notice, which speaks only of the
// time in `extent`.
pub fn record(
  edit state: State,
  before: ProofOnly<State>,
  published_before: Published,
  notice_id: Str,
  extent: Span,
  now: Minute,
) {
  proved require state.notices.row(notice_id) is some(saved)
    and every id: Text, status: Status, minute: Int {
      (id == saved.payment_type and extent.has(minute))
        or state.tells(:incident, id, status, minute) == before.tells(:incident, id, status, minute)
    }

  proved require every id: Text, minute: Int { state.warns(id, minute) == before.warns(id, minute) }
  proved require identical(state.figure_amendments, before.figure_amendments)
  proved require identical(state.payment_types, before.payment_types)
  proved require state.notices.row(notice_id) is some(saved)
    and before.adds_up_as(saved.payment_type, published_before)
  claim are_complete(before, state, now)

  notice = state.notices.get(notice_id) else panic("it has just been saved")
  id = notice.payment_type
  tracked_from = (state.payment_types.get(id) else panic("it has a draft")).tracked_from
  published_after = state.published(id)
  touched = months.covering(extent.start, min(extent.end, now))
  figures_before = figures.for_months(published_before, touched, tracked_from, now)
  figures_after = figures.for_months(published_after, touched, tracked_from, now)
  for at, month in touched {
    invariant every key: AmendmentKey {
      if state.figure_amendments.row(key) is none { before.figure_amendments.row(key) is none }
    }

    invariant every done in touched[..at] {
      is_accounted_for(
        before.figure_amendments,
        state.figure_amendments,
        id,
        done,
        tally_for(published_before.periods, published_before.warnings, done, tracked_from, now),
        tally_for(published_after.periods, published_after.warnings, done, tracked_from, now),
      )
    }

    amendment = FigureAmendment {
      amended_at: notice.released_at,
      notice: notice_id,
      version: notice.version,
      before: figures_before[at],
      after: figures_after[at],
    }

    if amendment.before == amendment.after { continue }
    number = state.figure_amendments.count_under((id, name_of(month))) + 1
    state.figure_amendments.insert((id, name_of(month), number), amendment)
  }

  // No other figure has moved, since it has none of the minutes that changed.
  prove every other: Text, month: YearMonth, from: Minute {
    if other != id or not touched.has(month) {
      before.tally(other, month, from, now) == state.tally(other, month, from, now)
    }
  }
}
