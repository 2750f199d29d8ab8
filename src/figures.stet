// Adds up a payment type's periods into an availability figure for each month.
import time { YearMonth }
import ./minutes { Minute, no_end }
import ./months
import ./outages { Period, Status, reports }
import ./spans { MinuteSet, Span, count_covered, covers }

pub data Figure { tracked_minutes: Int, unavailable_minutes: Int, degraded_minutes: Int }
  where 0 <= unavailable_minutes <= tracked_minutes <= no_end

pub type Percent = Decimal(3)

// The share of the tracked time in which payments could be taken, or none if there's been no time.
pub fn Figure.percent_available(self) -> Percent? {
  claim (result is none) == (@tracked_minutes == 0)

  // It's rounded down, so that a month with any downtime at all is never shown as 100%.
  claim if result is some(percent) {
    percent.units * @tracked_minutes
      <= 100_000 * (@tracked_minutes - @unavailable_minutes)
      < (percent.units + 1) * @tracked_minutes
  }

  claim if result is some(percent) {
    0 <= percent <= 100 and (percent == 100) == (@unavailable_minutes == 0)
  }

  if @tracked_minutes == 0 { return none }
  Percent.units(100_000 * (@tracked_minutes - @unavailable_minutes) / @tracked_minutes)
}

// The figure for the part of `month` that's between `tracked_from` and `now`.
pub fn for_month(periods: [Period], month: YearMonth, tracked_from: Minute, now: Minute) -> Figure {
  claim result.tally() == tally_for(periods, month, tracked_from, now)

  whole = months.span_of(month)
  (start, end) = (max(whole.start, tracked_from), min(whole.end, now))
  if start >= end {
    return Figure { tracked_minutes: 0, unavailable_minutes: 0, degraded_minutes: 0 }
  }

  for_window(periods, Span { start, end })
}

fn for_window(periods: [Period], window: Span) -> Figure {
  claim result.tally() == Tally.of(periods, window.start, window.end)

  Figure {
    tracked_minutes: window.end - window.start,
    unavailable_minutes: count(periods, :unavailable, window),
    degraded_minutes: count(periods, :degraded, window),
  }
}

fn count(periods: [Period], status: Status, window: Span) -> Int {
  claim result == count_one_by_one(periods, status, window.start, window.end)

  with_status = periods.filter(period => period.status == status).map(period => period.span)
  set = MinuteSet.within(with_status, window)
  proof counts_agree(set.spans, periods, status, window, no_end)
  set.size()
}

// A figure's numbers, as the claims count them.
pub spec data Tally { tracked: Int, unavailable: Int, degraded: Int }

pub spec fn Figure.tally(self) -> Tally {
  Tally {
    tracked: @tracked_minutes,
    unavailable: @unavailable_minutes,
    degraded: @degraded_minutes,
  }
}

pub spec fn tally_for(periods: [Period], month: YearMonth, tracked_from: Int, now: Int) -> Tally {
  Tally.of(periods, max(months.start_of(month), tracked_from), min(months.end_of(month), now))
}

spec fn Tally.of(periods: [Period], start: Int, end: Int) -> Tally {
  Tally {
    tracked: max(end - start, 0),
    unavailable: count_one_by_one(periods, :unavailable, start, end),
    degraded: count_one_by_one(periods, :degraded, start, end),
  }
}

// Each minute counts once, however many periods cover it.
spec fn count_one_by_one(periods: [Period], status: Status, start: Int, end: Int) -> Int {
  decreases max(end - start, 0)

  if end <= start { return 0 }
  count_one_by_one(periods, status, start, end - 1) + Int(reports(periods, status, end - 1))
}

proof fn counts_agree(spans: [Span], periods: [Period], status: Status, window: Span, end: Int) {
  require every minute in 0..end {
    covers(spans, minute) == (window.has(minute) and reports(periods, status, minute))
  }

  claim count_covered(spans, end)
    == count_one_by_one(periods, status, window.start, min(end, window.end))

  if end > 0 { counts_agree(spans, periods, status, window, end - 1) }
}
