import ./samples { between, degraded, unavailable }

const two_days = 48 * 60

test "exactly 48 hours is in time, and any less isn't" {
  (late_by, first) = each((0s, two_days + 10), (1us, two_days + 11), (1m, two_days + 11))
  expect in_time([], between(0, 9_000), minutes.start_of(10) + late_by).spans
    == [between(first, 9_000)]
}

test "a new version is in time for the minutes that the last one called unavailable in time" {
  last = Warning { periods: [degraded(0, 20), unavailable(20, 40)], in_time: [between(10, 30)] }
  expect warned_minutes([last]).spans == [between(20, 30)]
  expect in_time([last], between(0, 50), Moment.epoch()).spans == [between(20, 30)]
}
