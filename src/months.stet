// Calendar months in UTC, as stretches of minutes.
import time { Date, YearMonth }
import ./minutes { Minute }
import ./spans { Span }

const day = 24 * 60

pub spec fn start_of(month: YearMonth) -> Int { time.epoch_day(first_date(month)) * day }

// The minute after the month's last.
pub spec fn end_of(month: YearMonth) -> Int { (time.epoch_day(last_date(month)) + 1) * day }

spec fn first_date(month: YearMonth) -> Date {
  Date { year: month.year, month: month.month, day: 1 }
}

spec fn last_date(month: YearMonth) -> Date {
  Date { year: month.year, month: month.month, day: time.month_length(month.year, month.month) }
}

pub fn span_of(month: YearMonth) -> Span {
  require month.year >= 1970
  claim result.start == start_of(month) and result.end == end_of(month)

  Span {
    start: minutes.containing(month.first_day().start_of_day()),
    end: minutes.containing(month.last_day().start_of_day() + 24h),
  }
}

// The months from the one that `first` is in through the one that `last` is in.
pub fn covering(first: Minute, last: Minute) -> List<YearMonth> {
  claim every month: YearMonth {
    if first < end_of(month) and start_of(month) <= last { result.has(month) }
  }

  (from, to) = (position(containing(first)), position(containing(last)))
  all = List.filled_by(max(to + 1 - from, 0), i => at_position(from + i))
  prove every month: YearMonth {
    if from <= position(month) <= to { all[position(month) - from] == month }
  }

  all
}

fn containing(minute: Minute) -> YearMonth {
  claim every month: YearMonth {
    if minute < end_of(month) { position(result) <= position(month) }
  }

  claim every month: YearMonth {
    if start_of(month) <= minute { position(month) <= position(result) }
  }

  time.date(minutes.start_of(minute)).year_month()
}

fn position(month: YearMonth) -> Int { month.year * 12 + month.month - 1 }

fn at_position(count: Int) -> YearMonth { YearMonth { year: count / 12, month: count % 12 + 1 } }
