// What happens when a correction joins several notices or announcements into one.
import server/scenarios { TestClient, anonymous, wait }
import ./helpers {
  add_fault, amended_degraded_minutes, announce, at, is_refused, is_version, notice_count,
  periods_at, plan_work, release, release_saying, reword, take_ledgers_down, with_bank,
}

with scenarios

test "a fault that joins two incidents merges their notices" {
  with_bank(:two_routes, (engineer, officer) => {
    _ = add_fault(engineer, "atlas", "02-10T09:00", "02-10T10:00")
    _ = add_fault(engineer, "atlas", "02-10T11:00", "02-10T12:00")
    (later, earlier) = (release(officer), release(officer))
    _ = add_fault(engineer, "hermes", "02-10T10:00", "02-10T11:00")
    expect release(officer) == earlier

    expect anonymous().get(earlier).text_at("periods.0.end") == at("02-10T12:00")
    merged = anonymous().get(later)
    expect merged.text_at("kind") == "merger" and merged.int_at("periods.size") == 0
    expect "/notices/{merged.text_at("merged_into")}" == earlier
  })
}

test "announcements are merged, and keep their minutes that have begun when the map is removed" {
  with_bank(:two_routes, (engineer, officer) => {
    _ = plan_work(engineer, "atlas", "03-01T09:02", "03-01T10:00")
    _ = plan_work(engineer, "atlas", "03-01T11:00", "03-01T12:00")
    (later, earlier) = (announce(officer), announce(officer))
    _ = plan_work(engineer, "hermes", "03-01T10:00", "03-01T11:00")
    expect announce(officer) == earlier
    expect "/announcements/{anonymous().get(later).text_at("merged_into")}" == earlier
    expect anonymous().get(later).text_at("message")
      == "Card payments: this announcement is now part of another."

    wait(5m)
    expect engineer.delete("/maps/cards").status() == 204
    expect announce(officer) == earlier
    expect periods_at(anonymous().get(earlier), "periods") == ["degraded 09:02-09:06"]
    expect is_refused(officer.delete("/payment-types/cards"), 409, "in_use")
  })
}

test "an officer may say unavailable of an outage that's merged into a degraded notice" {
  with_bank(:two_routes, (engineer, officer) => {
    _ = add_fault(engineer, "atlas", "02-10T09:00", "02-10T10:00")
    _ = take_ledgers_down(engineer, "02-10T11:00", "02-10T12:00")
    (later, earlier) = (release(officer), release(officer))
    _ = add_fault(engineer, "hermes", "02-10T10:00", "02-10T11:00")
    expect release_saying(officer, "Cards were unavailable.").status() == 201
    expect anonymous().get(earlier).text_at("message") == "Cards were unavailable."

    merged = anonymous().get(later)
    expect merged.text_at("kind") == "merger" and merged.int_at("periods.size") == 0
    expect merged.text_at("message") == "Card payments: this notice is now part of another."
  })
}

// Releases two outages, and enters an ongoing one that joins them. Returns the notices' paths, with
// the earlier first.
fn join_two_outages(engineer: TestClient, officer: TestClient) -> (Text, Text) {
  paths = [("09:00", "10:00"), ("11:00", "12:00")].map(((from, to)) => {
    _ = take_ledgers_down(engineer, "2026-12-10T{from}", "2026-12-10T{to}")
    release(officer)
  })

  _ = take_ledgers_down(engineer, "2026-12-10T10:00")
  (paths[0], paths[1])
}

test "a merger says only that it's part of another notice, and is never reworded to unavailable" {
  with_bank(:one_route, (engineer, officer) => {
    (earlier, later) = join_two_outages(engineer, officer)
    expect release_saying(officer, "Cards are unavailable.").status() == 201
    (amended, merged) = (anonymous().get(earlier), anonymous().get(later))
    expect is_version(amended, 2, "amendment") and is_version(merged, 2, "merger")
    expect amended.text_at("message") == "Cards are unavailable."
    expect merged.text_at("message") == "Card payments: this notice is now part of another."
    expect anonymous().get("/notices").json_at("notices") == "[{amended.body},{merged.body}]"

    expect is_refused(reword(officer, later, 2, "Still unavailable."), 422, "not_unavailable")
    expect is_version(reword(officer, later, 2, "See the earlier notice."), 3, "merger")
  })
}

test "a merger whose words would fail the screen has just its payment type's name" {
  with_bank(:one_route, (engineer, officer) => {
    expect engineer.put("/systems/art", `{}`).status() == 200
    (_, later) = join_two_outages(engineer, officer)
    expect release_saying(officer, "Cards are down.").status() == 201
    expect anonymous().get(later).text_at("message") == "Card payments"
  })
}

test "notices are merged even if their payment type's name says unavailable" {
  with_bank(:one_route, (engineer, officer) => {
    (_, later) = join_two_outages(engineer, officer)
    expect officer.patch("/payment-types/cards", `{"name":"Unavailable funds"}`).status() == 200
    _ = release(officer)
    expect anonymous().get(later).text_at("message")
      == "Unavailable funds: this notice is now part of another."
  })
}

test "a merger is reworded apart from the notice that it points to, and never to unavailable" {
  with_bank(:two_routes, (engineer, officer) => {
    _ = add_fault(engineer, "atlas", "02-10T09:00", "02-10T10:00")
    outage = take_ledgers_down(engineer, "02-10T11:00", "02-10T12:00")
    (later, earlier) = (release(officer), release(officer))
    _ = add_fault(engineer, "hermes", "02-10T10:00", "02-10T11:00")
    _ = release(officer)

    merged = anonymous().get(later)
    joined = reword(officer, earlier, 2, "Cards were unavailable for an hour.")
    expect is_version(joined, 3, "rewording") and anonymous().get(later).body == merged.body
    expect is_refused(reword(officer, later, 2, "Cards were unavailable."), 422, "not_unavailable")
    pointer = reword(officer, later, 2, "See the earlier notice.")
    expect is_version(pointer, 3, "merger") and pointer.int_at("periods.size") == 0
    expect pointer.text_at("merged_into") == joined.text_at("id")
    expect anonymous().get(earlier).body == joined.body

    expect engineer.delete(outage).status() == 204 and release(officer) == earlier
    expect is_refused(
      reword(officer, later, 3, "Cards weren't unavailable."),
      422,
      "not_unavailable",
    )
  })
}

// The paths of what's in "notices" or "announcements", in the order that they're listed.
fn listed_paths(list: Str) -> List<Text> {
  page = anonymous().get("/{list}")
  List.filled_by(page.int_at("{list}.size"), i => "/{list}/{page.text_at("{list}.{i}.id")}")
}

fn is_merged_into(path: Str, other: Str) -> Bool {
  merger = anonymous().get(path)
  merger.text_at("kind") == "merger" and other.ends_with("/{merger.text_at("merged_into")}")
}

test "a merger still points to its notice when that's merged in its turn" {
  with_bank(:one_route, (engineer, officer) => {
    hours = [("09", "10"), ("11", "12"), ("13", "14"), ("12", "13"), ("10", "11")]
    paths = hours.map(((from, to)) => {
      _ = add_fault(engineer, "ledger", "2026-12-10T{from}:00", "2026-12-10T{to}:00")
      release(officer)
    })

    (a, b, c) = (paths[0], paths[1], paths[2])
    expect listed_paths("notices") == [a, b, c]
    expect is_version(anonymous().get(a), 2, "amendment")
    expect is_version(anonymous().get(b), 3, "merger") and is_merged_into(b, a)
    expect is_version(anonymous().get(c), 2, "merger") and is_merged_into(c, b)

    december = anonymous().get("/availability/cards/2026-12")
    expect december.json_at("figure.percent_available") == "100.000"
    expect amended_degraded_minutes(december)
      == [(240, 300), (180, 240), (120, 180), (60, 120), (0, 60)]
  })
}

test "three announcements become one, which alone has the officer's words" {
  with_bank(:one_route, (engineer, officer) => {
    expect engineer.put("/systems/art", `{}`).status() == 200  // It's in a merger's fixed words.
    paths = [("01", "02"), ("03", "04"), ("05", "06")].map(((from, to)) => {
      _ = plan_work(engineer, "ledger", "03-08T{from}:00", "03-08T{to}:00")
      announce(officer)
    })

    _ = plan_work(engineer, "ledger", "03-08T01:00", "03-08T06:00")
    expect release_saying(officer, "Cards may be slow.").status() == 201

    (a, b, c) = (paths[0], paths[1], paths[2])
    expect listed_paths("announcements") == [a, c, b] and notice_count() == 0
    expect anonymous().get(a).text_at("message") == "Cards may be slow."
    for path in [b, c] {
      expect is_merged_into(path, a) and anonymous().get(path).text_at("message") == "Card payments"
    }
  })
}
