// The routes for the public monthly figures, which add up the released notices and announcements.
import error
import json { Json }
import time { YearMonth }
import server/http { Anyone, Request }
import server/verbs { Verbs }
import /src/amendments { month_key }
import /src/figures { Counter, Figure, Percent, Tally }
import /src/minutes { Minute }
import /src/months
import /src/state { FigureAmendment, State, database }
import ./paging { PageSize }

pub fn add_routes(edit router: http.Router<Text>) {
  router.read("GET /availability/:id", list)
  router.read("GET /availability/:id/:month", show)
}

pub data FigureView {
  percent_available: Percent?,
  tracked_minutes: Int,
  unavailable_minutes: Int,
  degraded_minutes: Int,
  planned_minutes: Int,
  percent_excluding_planned: Percent?,
}

FigureView is Json { writes_null = true }

fn FigureView.of(figure: Figure) -> FigureView {
  claim result.shows(figure.tally())

  Figure { tracked_minutes, unavailable_minutes, degraded_minutes, planned_minutes } = figure
  FigureView {
    percent_available: figure.percent_available(),
    tracked_minutes,
    unavailable_minutes,
    degraded_minutes,
    planned_minutes,
    percent_excluding_planned: figure.percent_excluding_planned(),
  }
}

// Whether it's what the payment type's notices and announcements add up to in that month.
spec fn FigureView.agrees_with(self, state: State, id: Str, month: YearMonth, now: Int) -> Bool {
  state.payment_types.row(id) is some(payment_type)
    and @shows(state.tally(id, month, payment_type.tracked_from, now))
}

spec fn FigureView.shows(self, tally: Tally) -> Bool {
  Tally { tracked, unavailable, degraded, planned } = tally
  @tracked_minutes == tracked
    and @unavailable_minutes == unavailable
    and @degraded_minutes == degraded
    and @planned_minutes == planned
    and is_share(@percent_available, tracked - unavailable, tracked)
    and is_share(@percent_excluding_planned, tracked - unavailable, tracked - planned)
}

spec fn is_share(shown: Percent?, part: Int, whole: Int) -> Bool {
  match shown {
    none => whole == 0
    some(percent) => whole > 0 and percent.units == 100_000 * part / whole
  }
}

pub data MonthSummary { month: YearMonth, figure: FigureView, times_amended: Int }
pub data MonthList is Json { months: List<MonthSummary> }

fn list(_: Anyone, request: Request, id: Str) -> MonthList {
  now = minutes.containing(Clock.now())
  database.read(request, state => month_list(state, id, now))
}

pub fn month_list(state: State, id: Str, now: Minute) -> MonthList {
  claim succeeds == (state.payment_types.row(id) is not none)
  claim if succeeds {
    every summary in result.months { summary.figure.agrees_with(state, id, summary.month, now) }
  }

  claim every month: YearMonth {
    if succeeds and is_tracked(state, id, month, now) {
      any summary in result.months { summary.month == month }
    }
  }

  tracked_from = error.found(state.payment_types.get(id)).tracked_from
  tracked = months.covering(tracked_from, now).reversed()
  counter = Counter.of(state.published(id))
  summaries = tracked.map(month => MonthSummary {
    month,
    figure: FigureView.of(counter.figure(month, tracked_from, now)),
    times_amended: state.figure_amendments.count_under((id, month_key(month))),
  })

  MonthList { months: summaries }
}

spec fn is_tracked(state: State, id: Str, month: YearMonth, now: Int) -> Bool {
  state.payment_types.row(id) is some(payment_type)
    and payment_type.tracked_from < months.end_of(month)
    and months.start_of(month) <= now
}

pub data AmendmentView {
  amended_at: Moment,
  notice: Text,
  version: Int,
  before: FigureView,
  after: FigureView,
}

fn AmendmentView.of(amendment: FigureAmendment) -> AmendmentView {
  claim result.before.shows(amendment.before.tally())
    and result.after.shows(amendment.after.tally())

  FigureAmendment { amended_at, notice, version, before, after } = amendment
  AmendmentView {
    amended_at,
    notice,
    version,
    before: FigureView.of(before),
    after: FigureView.of(after),
  }
}

pub data MonthView {
  month: YearMonth,
  figure: FigureView,
  amendments: List<AmendmentView>,
  next: Text?,
}

MonthView is Json { writes_null = true }

pub data Wanted is http.Query { from: Text = "", limit: PageSize = paging.usual_size }

fn show(_: Anyone, request: Request, id: Str, month: YearMonth, wanted: Wanted) -> MonthView {
  now = minutes.containing(Clock.now())
  database.read(request, state => month_view(state, id, month, wanted, now))
}

pub fn month_view(
  state: State,
  id: Str,
  month: YearMonth,
  wanted: Wanted,
  now: Minute,
) -> MonthView {
  claim if succeeds {
    result.month == month and result.figure.agrees_with(state, id, month, now)
  }

  tracked_from = error.found(state.payment_types.get(id)).tracked_from
  if not months.covering(tracked_from, now).has(month) { fail error.not_found() }

  figure = figures.for_month(state.published(id), month, tracked_from, now)
  rows = state.figure_amendments.all().under((id, month_key(month))).reversed()
  page = rows.page(wanted.from, wanted.limit, (_, amendment) => AmendmentView.of(amendment))
  MonthView { month, figure: FigureView.of(figure), amendments: page.items, next: page.next }
}
