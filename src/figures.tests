import ./samples { between, degraded, unavailable }

const day = 24 * 60
const january = YearMonth { year: 1970, month: 1 }
const february = YearMonth { year: 1970, month: 2 }

test "overlapping periods are counted once, and degraded time is still available" {
  periods: List<Period> = [
    unavailable(10, 40),
    unavailable(0, 20),
    unavailable(0, 20),
    degraded(40, 50),
  ]
  figure = for_month(Published { periods }, january, tracked_from: 0, until: 100)
  expect figure == Figure { tracked_minutes: 100, unavailable_minutes: 40, degraded_minutes: 10 }
  expect figure.percent_available() == 60
}

test "an outage over the end of a month is shared between the two" {
  periods: List<Period> = [unavailable(31 * day - 1, 31 * day + 20)]
  first = for_month(Published { periods }, january, tracked_from: 0, until: 90 * day)
  second = for_month(Published { periods }, february, tracked_from: 0, until: 90 * day)
  expect (first.unavailable_minutes, second.unavailable_minutes) == (1, 20)
  expect (first.tracked_minutes, second.tracked_minutes) == (31 * day, 28 * day)
  expect first.percent_available() == 99.997
}

test "an ongoing outage counts only from when tracking began until now" {
  figure =
    for_month(Published { periods: [unavailable(0, no_end)] }, january, tracked_from: 10, until: 25)
  expect figure.unavailable_minutes == 15 and figure.percent_available() == 0
}

fn warning(start: Int, end: Int) -> Warning {
  Warning { periods: [unavailable(start, end)], in_time: [between(0, no_end)] }
}

test "a minute is planned if it was both unavailable and warned of, and is counted once" {
  published = Published {
    periods: [unavailable(10, 40), degraded(40, 50)],
    warnings: [warning(30, 70), warning(20, 35)],
  }

  figure = for_month(published, january, tracked_from: 0, until: 100)
  expect (figure.unavailable_minutes, figure.planned_minutes) == (30, 20)
  expect figure.percent_available() == 70 and figure.percent_excluding_planned() == 87.5
}

test "a month that has all been planned downtime has no percentage without that" {
  published = Published { periods: [unavailable(0, no_end)], warnings: [warning(0, 50)] }
  expect for_month(published, january, tracked_from: 10, until: 50).percent_excluding_planned()
    is none
  expect for_month(published, january, tracked_from: 10, until: 51).percent_excluding_planned() == 0
}

test "a month that has only just begun has no percentage" {
  expect for_month(Published { periods: [] }, february, tracked_from: 0, until: 31 * day)
      .percent_available()
    is none
}

expect for_month(
  Published { periods: [] },
  YearMonth { year: 2028, month: 2 },
  0,
  no_end,
).tracked_minutes == 29 * day
