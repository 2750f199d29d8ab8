// Adds up a payment type's periods into an availability figure for each month.
import time { YearMonth }
import ./minutes { Minute, no_end }
import ./months
import ./outages { Period, Status, reports }
import ./spans { MinuteSet, Span, count_covered, covers }

pub data Figure { tracked_minutes: Int, unavailable_minutes: Int, degraded_minutes: Int }
  where 0 <= unavailable_minutes <= tracked_minutes <= no_end

pub type Percent = Decimal(3)

// The share of the tracked time in which payments could be taken, or none if there's been no time.
pub fn Figure.percent_available(self) -> Percent? {
  claim (result is none) == (@tracked_minutes == 0)

  // It's rounded down, so that a month with any downtime at all is never shown as 100%.
  claim if result is some(percent) {
    percent.units * @tracked_minutes
      <= 100_000 * (@tracked_minutes - @unavailable_minutes)
      < (percent.units + 1) * @tracked_minutes
  }

  claim if result is some(percent) {
    0 <= percent <= 100 and (percent == 100) == (@unavailable_minutes == 0)
  }

  if @tracked_minutes == 0 { return none }
  Percent.units(100_000 * (@tracked_minutes - @unavailable_minutes) / @tracked_minutes)
}

// The figure for the part of `month` that's between `tracked_from` and `now`.
pub fn for_month(periods: [Period], month: YearMonth, tracked_from: Minute, now: Minute) -> Figure {
  claim result.tally() == tally_for(periods, month, tracked_from, now)

  for_months(periods, [month], tracked_from, now)[0]
}

// The same for each of many months, at little more than the cost of one.
pub fn for_months(
  periods: [Period],
  wanted: [YearMonth],
  tracked_from: Minute,
  now: Minute,
) -> List<Figure> {
  claim result.size == wanted.size and every at in 0..wanted.size {
    result[at].tally() == tally_for(periods, wanted[at], tracked_from, now)
  }

  unavailable = outages.minutes_with(periods, :unavailable)
  degraded = outages.minutes_with(periods, :degraded)
  wanted.map(month => {
    whole = months.span_of(month)
    (start, end) = (max(whole.start, tracked_from), min(whole.end, now))
    if start >= end {
      return Figure { tracked_minutes: 0, unavailable_minutes: 0, degraded_minutes: 0 }
    }

    window = Span { start, end }
    (down, slow) = (unavailable.within(window), degraded.within(window))
    proof counts_agree(down.spans, periods, :unavailable, window, no_end)
    proof counts_agree(slow.spans, periods, :degraded, window, no_end)
    Figure {
      tracked_minutes: end - start,
      unavailable_minutes: down.size(),
      degraded_minutes: slow.size(),
    }
  })
}

// A figure's numbers, as the claims count them.
pub spec data Tally { tracked: Int, unavailable: Int, degraded: Int }

pub spec fn Figure.tally(self) -> Tally {
  Tally {
    tracked: @tracked_minutes,
    unavailable: @unavailable_minutes,
    degraded: @degraded_minutes,
  }
}

pub spec fn tally_for(periods: [Period], month: YearMonth, tracked_from: Int, now: Int) -> Tally {
  Tally.of(periods, max(months.start_of(month), tracked_from), min(months.end_of(month), now))
}

spec fn Tally.of(periods: [Period], start: Int, end: Int) -> Tally {
  Tally {
    tracked: max(end - start, 0),
    unavailable: count_one_by_one(periods, :unavailable, start, end),
    degraded: count_one_by_one(periods, :degraded, start, end),
  }
}

// Each minute counts once, however many periods cover it.
spec fn count_one_by_one(periods: [Period], status: Status, start: Int, end: Int) -> Int {
  decreases max(end - start, 0)

  if end <= start { return 0 }
  count_one_by_one(periods, status, start, end - 1) + Int(reports(periods, status, end - 1))
}

proof fn counts_agree(spans: [Span], periods: [Period], status: Status, window: Span, end: Int) {
  require every minute in 0..end {
    covers(spans, minute) == (window.has(minute) and reports(periods, status, minute))
  }

  claim count_covered(spans, end)
    == count_one_by_one(periods, status, window.start, min(end, window.end))

  if end > 0 { counts_agree(spans, periods, status, window, end - 1) }
}
