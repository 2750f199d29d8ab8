import /src/samples { degraded }

// Two notices, and three announcements of which the last is withdrawn. Each id is its minute of
// release.
fn sample_state() -> State {
  var state = State {}
  for at, (topic, payment_type, end) in [
    (Topic.incident, "cards", 5),
    (Topic.maintenance, "cards", 20),
    (Topic.incident, "cash", 5),
    (Topic.maintenance, "cash", 30),
    (Topic.maintenance, "cards", 0),
  ] {
    state.add_version("{at}", Notice {
      topic,
      payment_type,
      name: payment_type,
      kind: if end == 0 { :withdrawal } else { :original },
      released_at: minutes.start_of(at),
      message: "Sorry.",
      periods: if end == 0 { [] } else { [degraded(0, end)] },
    })
  }

  state
}

fn announced(wanted: Wanted, upcoming: Bool = false, now: Minute = 10) -> List<Text> {
  page = announcement_page(sample_state(), wanted, Timing { upcoming }, now)
  page.announcements.map(view => view.id)
}

test "notices and announcements are listed apart, last released first" {
  expect notice_page(sample_state(), Wanted { payment_type: none }).notices.map(view => view.id)
    == ["2", "0"]
  expect announced(Wanted { payment_type: none }) == ["4", "3", "1"]
  expect announced(Wanted { payment_type: "cards" }) == ["4", "1"]
}

test "a page's cursor leads on in its own list, and never into the other" {
  first = Wanted { payment_type: none, limit: 1 }
  cursor = announcement_page(sample_state(), first, Timing {}, now: 10).next else panic("no next")
  rest = Wanted { payment_type: none, from: cursor }
  expect announced(rest) == ["3", "1"]
  expect notice_page(sample_state(), rest).notices.all(view => view.id is "0" | "2")
}

test "an announcement is upcoming until its last period has ended" {
  expect announced(Wanted { payment_type: none }, upcoming: true, now: 19) == ["3", "1"]
  expect announced(Wanted { payment_type: none }, upcoming: true, now: 20) == ["3"]
  expect announced(Wanted { payment_type: "cards" }, upcoming: true, now: 20).is_empty()
}

test "notices that were stored with no position go by their dates, below any new version" {
  var state = State {}
  notice = sample_state().notices.get("0") else panic("it's in the sample")
  for (id, minute) in [("a", 7), ("b", 9), ("c", 8)] {
    state.notices.put(id, Notice { ..notice, position: 0, released_at: minutes.start_of(minute) })
  }

  state.add_version("d", notice)
  page = notice_page(state, Wanted { payment_type: each(none, some("cards")) })
  expect page.notices.map(view => view.id) == ["d", "b", "c", "a"]
}
