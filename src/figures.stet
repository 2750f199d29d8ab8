// Adds up a payment type's periods into an availability figure for each month.
import time { YearMonth }
import ./minutes { Minute, no_end }
import ./months
import ./outages { Period, Status, reports }
import ./spans { MinuteSet, Span, count_covered, covers }
import ./warnings { Warning, are_given_of }

// All that a payment type's figures are made of: its notices' periods, and its announcements.
pub data Published { periods: List<Period>, warnings: List<Warning> = [] }

// `planned_minutes` are those of the unavailable ones that were announced in time.
pub data Figure {
  tracked_minutes: Int,
  unavailable_minutes: Int,
  degraded_minutes: Int,
  planned_minutes: Int = 0,
} where 0 <= planned_minutes <= unavailable_minutes <= tracked_minutes <= no_end

pub type Percent = Decimal(3)

// The share of the tracked time in which payments could be taken, or none if there's been no time.
pub fn Figure.percent_available(self) -> Percent? {
  claim (result is none) == (@tracked_minutes == 0)

  // It's rounded down, so that a month with any downtime at all is never shown as 100%.
  claim if result is some(percent) {
    percent.units * @tracked_minutes
      <= 100_000 * (@tracked_minutes - @unavailable_minutes)
      < (percent.units + 1) * @tracked_minutes
  }

  claim if result is some(percent) {
    0 <= percent <= 100 and (percent == 100) == (@unavailable_minutes == 0)
  }

  if @tracked_minutes == 0 { return none }
  Percent.units(100_000 * (@tracked_minutes - @unavailable_minutes) / @tracked_minutes)
}

// The same share of the time that wasn't planned downtime, or none if there's been no such time.
pub fn Figure.percent_excluding_planned(self) -> Percent? {
  claim (result is none) == (@tracked_minutes == @planned_minutes)
  claim if result is some(percent) {
    0 <= percent <= 100 and (percent == 100) == (@unavailable_minutes == @planned_minutes)
  }

  Figure {
    tracked_minutes: @tracked_minutes - @planned_minutes,
    unavailable_minutes: @unavailable_minutes - @planned_minutes,
    degraded_minutes: @degraded_minutes,
    planned_minutes: 0,
  }.percent_available()
}

// The figure for the part of `month` that's between `tracked_from` and `until`.
pub fn for_month(
  published: Published,
  month: YearMonth,
  tracked_from: Minute,
  until: Minute,
) -> Figure {
  claim result.tally()
    == tally_for(published.periods, published.warnings, month, tracked_from, until)

  Counter.of(published).figure(month, tracked_from, until)
}

// Has the minutes that a payment type's figures count. Gathering them is nearly all of the work, so
// the figures of many months cost little more than one.
pub type Counter {
  pub readonly source: ProofOnly<Published>,
  unavailable: MinuteSet,
  degraded: MinuteSet,
  planned: MinuteSet,
}
  claim every minute: Int {
    @unavailable.has(minute) == reports(@source.periods, :unavailable, minute)
      and @degraded.has(minute) == reports(@source.periods, :degraded, minute)
      and @planned.has(minute) == is_planned(@source.periods, @source.warnings, minute)
  }

pub fn Counter.of(published: Published) -> Counter {
  claim result.source == published

  unavailable = outages.minutes_with(published.periods, :unavailable)
  planned = unavailable.intersection(warnings.warned_minutes(published.warnings))
  degraded = outages.minutes_with(published.periods, :degraded)
  Counter { source: proof_only(published), unavailable, degraded, planned }
}

pub spec fn Counter.tally(self, month: YearMonth, tracked_from: Int, until: Int) -> Tally {
  tally_for(@source.periods, @source.warnings, month, tracked_from, until)
}

pub fn Counter.figure(self, month: YearMonth, tracked_from: Minute, until: Minute) -> Figure {
  claim result.tally() == @tally(month, tracked_from, until)

  whole = months.span_of(month)
  (start, end) = (max(whole.start, tracked_from), min(whole.end, until))
  if start >= end {
    return Figure { tracked_minutes: 0, unavailable_minutes: 0, degraded_minutes: 0 }
  }

  window = Span { start, end }
  (down, slow, excused) =
    (@unavailable.within(window), @degraded.within(window), @planned.within(window))
  proof counts_agree(down.spans, @source.periods, :unavailable, window, no_end)
  proof counts_agree(slow.spans, @source.periods, :degraded, window, no_end)
  proof planned_counts_agree(excused.spans, @source.periods, @source.warnings, window, no_end)
  Figure {
    tracked_minutes: end - start,
    unavailable_minutes: down.size(),
    degraded_minutes: slow.size(),
    planned_minutes: excused.size(),
  }
}

// A figure's numbers, as the claims count them.
pub spec data Tally { tracked: Int, unavailable: Int, degraded: Int, planned: Int }

pub spec fn Figure.tally(self) -> Tally {
  Tally {
    tracked: @tracked_minutes,
    unavailable: @unavailable_minutes,
    degraded: @degraded_minutes,
    planned: @planned_minutes,
  }
}

pub spec fn tally_for(
  periods: [Period],
  given: [Warning],
  month: YearMonth,
  tracked_from: Int,
  until: Int,
) -> Tally {
  Tally.of(
    periods,
    given,
    max(months.start_of(month), tracked_from),
    min(months.end_of(month), until),
  )
}

spec fn Tally.of(periods: [Period], given: [Warning], start: Int, end: Int) -> Tally {
  Tally {
    tracked: max(end - start, 0),
    unavailable: count_one_by_one(periods, :unavailable, start, end),
    degraded: count_one_by_one(periods, :degraded, start, end),
    planned: count_planned(periods, given, start, end),
  }
}

// Each minute counts once, however many periods cover it.
spec fn count_one_by_one(periods: [Period], status: Status, start: Int, end: Int) -> Int {
  decreases max(end - start, 0)

  if end <= start { return 0 }
  count_one_by_one(periods, status, start, end - 1) + Int(reports(periods, status, end - 1))
}

spec fn is_planned(periods: [Period], given: [Warning], minute: Int) -> Bool {
  reports(periods, :unavailable, minute) and are_given_of(given, minute)
}

spec fn count_planned(periods: [Period], given: [Warning], start: Int, end: Int) -> Int {
  decreases max(end - start, 0)

  if end <= start { return 0 }
  count_planned(periods, given, start, end - 1) + Int(is_planned(periods, given, end - 1))
}

proof fn counts_agree(spans: [Span], periods: [Period], status: Status, window: Span, end: Int) {
  require every minute in 0..end {
    covers(spans, minute) == (window.has(minute) and reports(periods, status, minute))
  }

  claim count_covered(spans, end)
    == count_one_by_one(periods, status, window.start, min(end, window.end))

  if end > 0 { counts_agree(spans, periods, status, window, end - 1) }
}

proof fn planned_counts_agree(
  spans: [Span],
  periods: [Period],
  given: [Warning],
  window: Span,
  end: Int,
) {
  require every minute in 0..end {
    covers(spans, minute) == (window.has(minute) and is_planned(periods, given, minute))
  }

  claim count_covered(spans, end)
    == count_planned(periods, given, window.start, min(end, window.end))

  if end > 0 { planned_counts_agree(spans, periods, given, window, end - 1) }
}
