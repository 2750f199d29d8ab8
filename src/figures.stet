// Adds up a payment type's periods into an availability figure for each month.
import time { YearMonth }
import ./minutes { Minute, no_end }
import ./outages { Period, Status }
import ./spans { MinuteSet, Span, count_covered }

pub data Figure { tracked_minutes: Int, unavailable_minutes: Int, degraded_minutes: Int }
  where 0 <= unavailable_minutes <= tracked_minutes <= no_end

pub type Percent = Decimal(3)

// The share of the tracked time in which payments could be taken, or none if there's been no time.
pub fn Figure.percent_available(self) -> Percent? {
  claim (result is none) == (@tracked_minutes == 0)

  // It's rounded down, so that a month with any downtime at all is never shown as 100%.
  claim if result is some(percent) {
    percent.units * @tracked_minutes
      <= 100_000 * (@tracked_minutes - @unavailable_minutes)
      < (percent.units + 1) * @tracked_minutes
  }

  claim if result is some(percent) {
    0 <= percent <= 100 and (percent == 100) == (@unavailable_minutes == 0)
  }

  if @tracked_minutes == 0 { return none }
  Percent.units(100_000 * (@tracked_minutes - @unavailable_minutes) / @tracked_minutes)
}

// The figure for the part of `month` that's between `tracked_from` and `now`.
pub fn for_month(periods: [Period], month: YearMonth, tracked_from: Minute, now: Minute) -> Figure {
  whole = span_of(month)
  (start, end) = (max(whole.start, tracked_from), min(whole.end, now))
  if start >= end {
    return Figure { tracked_minutes: 0, unavailable_minutes: 0, degraded_minutes: 0 }
  }

  for_window(periods, Span { start, end })
}

fn for_window(periods: [Period], window: Span) -> Figure {
  // Each minute counts once, however many periods cover it.
  claim result.unavailable_minutes == count_one_by_one(periods, :unavailable, window, no_end)
  claim result.degraded_minutes == count_one_by_one(periods, :degraded, window, no_end)

  Figure {
    tracked_minutes: window.end - window.start,
    unavailable_minutes: count(periods, :unavailable, window),
    degraded_minutes: count(periods, :degraded, window),
  }
}

fn count(periods: [Period], status: Status, window: Span) -> Int {
  claim result == count_one_by_one(periods, status, window, no_end)

  with_status = periods.filter(period => period.status == status).map(period => period.span)
  set = MinuteSet.within(with_status, window)
  set.size()
}

// The months from the one that `first` is in through the one that `last` is in.
pub fn months(first: Minute, last: Minute) -> List<YearMonth> {
  month_of(first).through(month_of(last))
}

fn month_of(minute: Minute) -> YearMonth { time.date(minutes.start_of(minute)).year_month() }

fn span_of(month: YearMonth) -> Span {
  require month.year >= 1970

  Span {
    start: minutes.containing(month.first_day().start_of_day()),
    end: minutes.containing(month.last_day().start_of_day() + 24h),
  }
}

spec fn is_counted(periods: [Period], status: Status, window: Span, minute: Int) -> Bool {
  window.start <= minute < window.end and any period in periods {
    period.status == status and period.span.start <= minute < period.span.end
  }
}

spec fn count_one_by_one(periods: [Period], status: Status, window: Span, end: Int) -> Int {
  if end <= 0 { return 0 }
  count_one_by_one(periods, status, window, end - 1)
    + Int(is_counted(periods, status, window, end - 1))
}
