import ./samples { SmallSpan, degraded, unavailable }
import ./spans { MinuteSet }

test "a finished incident has a total for each status" {
  expect message(:incident, "Cards", [degraded(0, 5), unavailable(5, 6), degraded(60, 65)])
    == "Cards: unavailable for 1 minute and degraded for 10 minutes in the period "
      + "from 00:00 UTC on 1970-01-01 to 01:05 UTC on 1970-01-01."
}

test "an ongoing incident begins with how things are now" {
  expect message(:incident, "Cards", [degraded(5, no_end)])
    == "Cards: degraded since 00:05 UTC on 1970-01-01."
  expect message(:incident, "Cards", [unavailable(0, 5), degraded(5, no_end)])
    == "Cards: degraded since 00:05 UTC on 1970-01-01. "
      + "The disruption began at 00:00 UTC on 1970-01-01."
}

expect not message(:incident, "Cards", [degraded(0, 5)]).contains("unavailable")
expect message(:incident, "Cards", []).contains("withdrawn")

test "a message never gives a status that none of its periods has" (drawn: List<SmallSpan>) {
  (status, other) = each((Status.degraded, "unavailable"), (Status.unavailable, "degraded"))
  times = MinuteSet.of(drawn.map(sample => sample.span()))
  text = message(:incident, "Cards", times.spans.map(span => Period { span, status }))
  expect text.contains(status.name) == not drawn.is_empty()
  expect not text.contains(other)
}

test "an announcement's message says that it's planned maintenance, and gives only its own statuses" {
  expect message(:maintenance, "Cards", [degraded(0, 5), degraded(60, 65)])
    == "Cards: planned maintenance, expected to be degraded for 10 minutes in the period "
      + "from 00:00 UTC on 1970-01-01 to 01:05 UTC on 1970-01-01."
  expect message(:maintenance, "Cards", [])
    == "Cards: this announcement of planned maintenance is withdrawn."
}

test "unavailable is found in any case and any place, unless a period has that status" (
  capitals: [Bool; 11],
  before: Text,
  after: Text,
) {
  var text = copy before
  for at, is_capital in capitals {
    text.push(if is_capital { "UNAVAILABLE"[at] } else { "unavailable"[at] })
  }

  text.add(after)
  expect overstates(text, []) and overstates(text, [degraded(0, 5)])
  expect not overstates(text, [degraded(0, 5), unavailable(5, 6), degraded(6, no_end)])
}

expect not overstates("Cards were down, and not available.", [degraded(0, 5)])
