import ./state { Notice, notice_saying }

test "a rewording is dated just after the latest release, but never in a later millisecond" {
  var state = State {}
  released_at = minutes.start_of(10) - 2us
  state.add_version("m", Notice { ..notice_saying("Slow"), released_at })
  expect rewording_date(state, minutes.start_of(11)) == minutes.start_of(11)
  expect rewording_date(state, each(released_at, Moment.epoch())) == released_at + 1us

  state.add_version("m", Notice { ..notice_saying("Slow"), released_at: released_at + 1us })
  expect rewording_date(state, Moment.epoch()) == released_at + 1us
}
