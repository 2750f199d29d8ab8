// Which minutes the public had 48 hours' unbroken warning of. Each version of an announcement takes
// those over from the ones that it replaces, so no earlier version has to be read again.
import ./minutes { no_end }
import ./outages { Period, reports }
import ./spans { MinuteSet, Span }

// The latest version of an announcement, and the minutes that it was in time to call unavailable.
pub data Warning { periods: List<Period>, in_time: List<Span> }

pub spec fn are_given_of(warnings: [Warning], minute: Int) -> Bool {
  any warning in warnings { warns(warning.periods, warning.in_time, minute) }
}

pub spec fn warns(periods: [Period], timely: [Span], minute: Int) -> Bool {
  reports(periods, :unavailable, minute) and any span in timely { span.start <= minute < span.end }
}

pub spec fn is_48_hours_before(moment: Moment, minute: Int) -> Bool {
  minute * 60_000_000 - moment.micros() >= 48 * 3_600_000_000
}

pub fn warned_minutes(warnings: [Warning]) -> MinuteSet {
  claim every minute: Int { result.has(minute) == are_given_of(warnings, minute) }

  spans.in_any(warnings.map(warning => {
    outages.minutes_with(warning.periods, :unavailable).intersection(MinuteSet.of(warning.in_time))
  }))
}

// The minutes of `extent` that a version which is dated `released_at` is in time for: those that
// the `standing` ones have warned of, and those that are still 48 hours away.
pub fn in_time(standing: [Warning], extent: Span, released_at: Moment) -> MinuteSet {
  claim every minute: Int {
    result.has(minute)
      == (extent.has(minute)
        and (are_given_of(standing, minute) or is_48_hours_before(released_at, minute)))
  }

  far_off = Span { start: released_at.micros().ceil_div(60_000_000) + 48 * 60, end: no_end }
  warned_minutes(standing).union(MinuteSet.of([far_off])).within(extent)
}
